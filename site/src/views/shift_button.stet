// The way into the night shift, and out again.
import icons { Icon }
import widgets/dialog
import ../bookkeeper
import ../duty
import ../focus
import ../gesture
import ../picker { Picker }

pub view ShiftButton() {
  fn press() {
    gesture.call_off()
    if bookkeeper.book.shift is none { return picker.open() }
    if duty.is_on { duty.leave() } else { duty.resume() }
    focus.resume_play()
  }

  <button class="switch" on.click={press()} on.keydown={focus.keep_space(event)}>
    <Icon name={if duty.is_on { icons.door_open } else { icons.moon_star }}/>
    if duty.is_on {
      "Leave shift"
    } else if bookkeeper.book.shift is none {
      "Night shift"
    } else {
      "Resume shift"
    }
  </button>
  if picker.shown is some(shown) { <NightPicker shown={shown}/> }
}

view NightPicker(shown: Picker) {
  var typed = shown.offered

  <dialog.Dialog class="picker" aria-label="Choose a night" on.close={picker.close()}>
    <form on.submit={picker.submit(@typed)}>
      <h2>"The night shift"</h2>
      <p>
        "Ten calls come from three floors. Their tips fall with every ball, and no ball can be taken back."
      </p>
      <label>
        "Night"
        <input
          inputmode="numeric"
          autocomplete="off"
          autofocus
          aria-invalid={shown.refusal is not none}
          value={edit @typed}
        />
      </label>
      if shown.refusal is some(refusal) { <p class="refusal" role="alert">{refusal}</p> }
      <footer>
        <button type="button" on.click={picker.close()}>"Cancel"</button>
        <button class="primary">"Begin shift"</button>
      </footer>
    </form>
  </dialog.Dialog>
}
