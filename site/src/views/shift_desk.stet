// The porter's desk during a night shift, with the waiting calls and the totals.
import icons { Icon }
import ../changeover
import ../focus
import ../remarks { shift_remark }
import ../replay
import ../roster
import ../session
import ../shift { Call, Shift }
import ./desk { Remark }
import ./rooms { dish_icon }

// A hyphen is easy to miss beside a figure.
pub fn signed(amount: Int) -> Text { "{amount}".replace("-", "−") }

pub view ShiftDesk(shift: Shift) {
  <aside aria-label="Desk">
    <div class="board">
      <h3>"Night " <b>"{shift.night}"</b></h3>
      <p class="takings" class.in-debt={shift.takings() < 0}>
        "Takings " <b>{signed(shift.takings())}</b>
      </p>
      <ul class="calls" aria-label="Waiting calls">
        for call in shift.waiting() key call.room { <WaitingCall call={call}/> }
      </ul>
    </div>
    <div class="counter">
      <Remark words={shift_remark(shift, session.alley, replay.shot?.events)}/>
      <Totals shift={shift}/>
      <button
        disabled={not changeover.can_give_up}
        on.click={changeover.give_up()}
        on.keydown={focus.keep_space(event)}
      >
        <Icon name={icons.flag}/>"Give up"
      </button>
    </div>
  </aside>
}

view WaitingCall(call: Call) {
  room = roster.room(call.room)

  <li class.here={roster.level_of(call.room) == session.level}>
    <Icon name={dish_icon(roster.dish_for(room))}/>
    <b class="caller">"{call.room}"</b>
    <span class="name">" {room.guest} "</span>
    <span class="offer">"tip " <b>"{call.offered()}"</b></span>
  </li>
}

pub view Totals(shift: Shift) {
  <dl>
    <div><dt>"Served"</dt><dd>"{shift.served()}"</dd></div>
    <div><dt>"Missed"</dt><dd>"{shift.missed()}"</dd></div>
    <div><dt>"Woken"</dt><dd>"{shift.woken.size}"</dd></div>
    <div><dt>"Balls"</dt><dd>"{shift.balls.size}"</dd></div>
  </dl>
}
