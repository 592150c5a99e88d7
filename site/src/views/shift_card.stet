// The card that's shown once all of a shift's calls have ended.
import widgets/dialog
import ../commands
import ../duty
import ../roster { NightNumber }
import ../shift { Shift }
import ./shift_desk { Totals, signed }

pub view ShiftCard(shift: Shift) {
  <dialog.Dialog class="ending" aria-label="Shift finished" on.close={close()}>
    <h2>"Night {shift.night} is over"</h2>
    <p class="sum">"Takings of " <b>{signed(shift.takings())}</b></p>
    <Totals shift={shift}/>
    if duty.book.best.get(shift.night) is some(best) {
      <p class="best">"Your best on this night is {signed(best)}."</p>
    }
    <footer>
      <button on.click={begin(shift.night)}>"Same night again"</button>
      if NightNumber.of(shift.night + 1) is some(next) {
        <button class="primary" autofocus on.click={begin(next)}>"Next night"</button>
      }
      <button class="ghost" on.click={close()}>"Back to the floors"</button>
    </footer>
  </dialog.Dialog>
}

// If another tab has begun a shift meanwhile, this one joins it.
fn begin(night: NightNumber) {
  _ = duty.begin(night)
  commands.resume_play()
}

fn close() {
  duty.drop_shift(duty.book.serial)
  commands.resume_play()
}
