// The way into the night shift, and out again.
import icons { Icon }
import widgets/dialog
import ../bookkeeper
import ../commands
import ../duty
import ../gesture
import ../link
import ../roster { last_night }

const out_of_range = "A night is a whole number from 1 to {last_night}."

pub view ShiftButton() {
  var is_asking = false

  fn press() {
    gesture.call_off()
    if bookkeeper.book.shift is none {
      @is_asking = true
      return
    }

    if duty.is_on { duty.leave() } else { duty.resume() }
    commands.resume_play()
  }

  fn stop_asking() {
    @is_asking = false
    link.forget()
    commands.resume_play()
  }

  <button class="switch" on.click={press()} on.keydown={commands.keep_space(event)}>
    <Icon name={if duty.is_on { icons.door_open } else { icons.moon_star }}/>
    if duty.is_on {
      "Leave shift"
    } else if bookkeeper.book.shift is none {
      "Night shift"
    } else {
      "Resume shift"
    }
  </button>
  if @is_asking or link.refused is not none { <NightPicker on.close={stop_asking()}/> }
}

view NightPicker(on.close) {
  var typed = link.refused else "{bookkeeper.book.lowest_unfinished()}"
  var refusal: Text? = if link.refused is not none { out_of_range } else { none }

  fn begin() {
    night = roster.parse_night(@typed) else {
      @refusal = out_of_range
      return
    }

    if duty.begin(night) { return on.close() }

    // A link can open the picker during a shift, and the night that's typed then stands for it.
    if link.refused is not none {
      link.open(night)
      return on.close()
    }

    @refusal = "Another tab has begun a shift. Finish that one or give it up first."
  }

  <dialog.Dialog class="picker" aria-label="Choose a night" on.close={on.close()}>
    <form on.submit={begin()}>
      <h2>"The night shift"</h2>
      <p>
        "Ten calls come from three floors. Their tips fall with every ball, and no ball can be taken back."
      </p>
      <label>
        "Night"
        <input
          inputmode="numeric"
          autocomplete="off"
          autofocus
          aria-invalid={@refusal is not none}
          value={edit @typed}
        />
      </label>
      if @refusal is some(refusal) { <p class="refusal" role="alert">{refusal}</p> }
      <footer>
        <button type="button" on.click={on.close()}>"Cancel"</button>
        <button class="primary">"Begin shift"</button>
      </footer>
    </form>
  </dialog.Dialog>
}
