// The porter's desk during a night shift, with the waiting calls and the totals.
import icons { Icon }
import widgets/dialog
import ../bookkeeper
import ../commands
import ../remarks { shift_remark }
import ../replay
import ../roster
import ../session
import ../shift { Call, Shift }
import ./desk { Remark }
import ./rooms { dish_icon }

// A hyphen is easy to miss beside a figure.
pub fn signed(amount: Int) -> Text { "{amount}".replace("-", "−") }

pub view ShiftDesk(shift: Shift) {
  <aside aria-label="Desk">
    <div class="board">
      <h3>"Night " <b>"{shift.night}"</b></h3>
      <p class="takings" class.in-debt={shift.takings() < 0}>
        "Takings " <b>{signed(shift.takings())}</b>
      </p>
      <ul class="calls" aria-label="Waiting calls">
        for call in shift.waiting() key call.room { <WaitingCall call={call}/> }
      </ul>
    </div>
    <div class="counter">
      <Remark words={shift_remark(shift, session.night, replay.shot?.events)}/>
      <Totals shift={shift}/>
      <button
        disabled={not bookkeeper.book.is_under_way()}
        on.click={give_up()}
        on.keydown={commands.keep_space(event)}
      >
        <Icon name={icons.flag}/>"Give up"
      </button>
    </div>
  </aside>
}

action give_up() {
  skip if running

  // Another tab may finish or replace the shift while the question is up.
  serial = bookkeeper.book.serial
  is_sure = await dialog.confirm(
    "Give up this shift?",
    detail: "Its takings won't be recorded.",
    accept: "Give up the shift",
    decline: "Keep playing",
    is_destructive: true,
  )

  if is_sure and bookkeeper.book.is_under_way() { bookkeeper.drop_shift(serial) }
  commands.resume_play()
}

view WaitingCall(call: Call) {
  room = roster.room(call.room)

  <li class.here={roster.level_of(call.room) == session.level}>
    <Icon name={dish_icon(roster.dish_for(room))}/>
    <b class="caller">"{call.room}"</b>
    <span class="name">" {room.guest} "</span>
    <span class="offer">"tip " <b>"{call.offered()}"</b></span>
  </li>
}

pub view Totals(shift: Shift) {
  <dl>
    <div><dt>"Served"</dt><dd>"{shift.served()}"</dd></div>
    <div><dt>"Missed"</dt><dd>"{shift.missed()}"</dd></div>
    <div><dt>"Woken"</dt><dd>"{shift.woken.size}"</dd></div>
    <div><dt>"Balls"</dt><dd>"{shift.balls.size}"</dd></div>
  </dl>
}
