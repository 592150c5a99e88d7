// The buttons for sound and for help.
import icons { Icon }
import widgets/tooltips
import ../focus
import ../sound
import ./help { Help }

pub view Toolbar() {
  var shows_help = false

  fn close_help() {
    @shows_help = false
    focus.resume_play()
  }

  <div class="row" on.keydown={focus.keep_space(event)}>
    <button
      class="icon ghost"
      aria-label="Sound"
      aria-pressed={sound.is_on}
      data-tip={if sound.is_on { "Sound is on" } else { "Sound is off" }}
      on.click={sound.toggle()}
      on.mouseup={focus.resume_play()}
    >
      <Icon name={if sound.is_on { icons.volume_2 } else { icons.volume_x }}/>
    </button>
    <button
      class="icon ghost"
      aria-label="How to play"
      data-tip="How to play"
      on.click={@shows_help = true}
    >
      <Icon name={icons.circle_help}/>
    </button>
    <tooltips.Tooltips/>
  </div>
  if @shows_help { <Help on.close={close_help()}/> }
}
