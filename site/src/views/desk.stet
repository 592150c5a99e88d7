// The porter's desk, with the score and the ledger.
import icons { Icon }
import ../commands
import ../focus
import ../ledger { Entry, Status }
import ../ordinary
import ../progress
import ../session
import ./rooms { dish_icon, status_class }

pub view Desk() {
  live ledger = session.alley.ledger

  <aside aria-label="Ledger">
    <Remark words={ordinary.visit.remark()}/>
    <Tools/>
    <dl>
      <div>
        <dt>"Served"</dt><dd>"{@ledger.served()}" <small>" of {@ledger.orders()}"</small></dd>
      </div>
      <div>
        <dt>"Balls"</dt>
        <dd>"{session.alley.balls_bowled}" <small>" par {session.floor.par()}"</small></dd>
      </div>
      <div class.disturbed={@ledger.woken() > 0}><dt>"Woken"</dt><dd>"{@ledger.woken()}"</dd></div>
    </dl>
    <ul>
      for entry in @ledger.entries key entry.room.number { <Line entry={entry}/> }
    </ul>
    if progress.best_on(session.floor) is some(best) {
      <p class="best">
        "Your best here: {best.balls.with_noun("ball", "balls")}, {best.woken} woken."
      </p>
    }
  </aside>
}

pub view Remark(words: Str) {
  <p class="remark" role="status">{words}</p>
}

view Tools() {
  <div class="tools" on.keydown={focus.keep_space(event)}>
    <button disabled={not ordinary.visit.can_take_back()} on.click={commands.run(:take_back)}>
      <Icon name={icons.undo_2}/>"Take back"
    </button>
    <button disabled={not ordinary.visit.can_start_over()} on.click={commands.run(:start_over)}>
      <Icon name={icons.rotate_ccw}/>"Start over"
    </button>
    <button disabled={not session.can_bowl} on.click={commands.run(:hint)}>
      <Icon name={icons.concierge_bell}/>"Hint"
    </button>
  </div>
}

view Line(entry: Entry) {
  <li class={status_class(entry.status)}>
    <Icon name={icon_for(entry)}/>
    <span class="who"><b>"{entry.room.number}"</b> " {entry.room.guest}"</span>
    <span class="state">{describe(entry.status)}</span>
  </li>
}

fn icon_for(entry: Entry) -> icons.Drawing {
  if entry.room.order is some(dish) { return dish_icon(dish) }
  if entry.status == :asleep { icons.moon } else { icons.angry }
}

fn describe(status: Status) -> Text {
  match status {
    :waiting => "waiting"
    :served(ball) => "served, ball {ball}"
    :asleep => "asleep"
    :woken(ball) => "woken, ball {ball}"
  }
}
