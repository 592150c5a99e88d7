// The card that's shown once all of a shift's calls have ended.
import widgets/dialog
import ../bookkeeper
import ../changeover
import ../copier { Copier }
import ../link
import ../roster { NightNumber }
import ../shift { Shift }
import ./shift_desk { Totals, signed }

type Sharing = not_asked | copied | refused(Text)

pub view ShiftCard(shift: Shift) {
  var sharing = Sharing.not_asked

  action share() {
    restart if running

    dare = "I took {signed(shift.takings())} on night {shift.night} of Push, Pull and Revolve."
    text = "{dare} {link.whole_link(shift.night)}"
    @sharing = if await Copier.write(text) is :copied { :copied } else { :refused(text) }
  }

  <dialog.Dialog class="ending" aria-label="Shift finished" on.close={changeover.close_card()}>
    <h2>"Night {shift.night} is over"</h2>
    <p class="sum">"Takings of " <b>{signed(shift.takings())}</b></p>
    <Totals shift={shift}/>
    if bookkeeper.book.best.get(shift.night) is some(best) {
      <p class="best">"Your best on this night is {signed(best)}."</p>
    }
    <footer>
      <button on.click={changeover.begin_from_card(shift.night)}>"Same night again"</button>
      if NightNumber.of(shift.night + 1) is some(next) {
        <button class="primary" autofocus on.click={changeover.begin_from_card(next)}>
          "Next night"
        </button>
      }
      <button on.click={share()}>"Share"</button>
      <button class="ghost" on.click={changeover.close_card()}>"Back to the floors"</button>
    </footer>
    <div role="status">
      match @sharing {
        :not_asked => {}
        :copied => <p>"Copied."</p>
        :refused(text) => {
          <p>"Copy this by hand:"</p>
          <p class="dare">{text}</p>
        }
      }
    </div>
  </dialog.Dialog>
}
