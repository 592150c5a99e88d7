// The lift's buttons, which choose a floor.
import widgets/tabs
import ../duty
import ../focus
import ../gesture
import ../floors { floors }
import ../progress
import ../replay
import ../session

// A click or a tap ends in a mouseup, and a key doesn't, so someone who tabs here keeps the focus.
pub view Lift() {
  live levels = duty.shift?.levels() else List.filled_by(floors.size, level => level)
  live is_held = duty.is_on and replay.is_playing

  <tabs.Tabs
    id="floors"
    class="lift"
    aria-label="Floors"
    items={@levels}
    disabled={List.filled_by(if @is_held { @levels.size } else { 0 }, i => i)}
    selected={session.level}
    on.select={
      gesture.call_off()
      session.make(:ride_to(value))
    }
    on.mouseup={focus.resume_play()}
    on.keydown={focus.keep_arrows(event)}
  >
    view label(level) {
      <span class="lamp">"{level + 1}"</span>
      if duty.shift?.waiting_on(level) is some(waiting) {
        <span class="sr-only">"{floors[level].title}, "</span>
        <span class="queue" class.ringing={waiting > 0}>"{waiting} waiting"</span>
      } else {
        <span class="sr-only">
          "{floors[level].title}, {progress.stars[level].with_noun("star", "stars")}"
        </span>
        <span class="stars" aria-hidden="true">
          <b>{"★".repeat(progress.stars[level])}</b>{"★".repeat(3 - progress.stars[level])}
        </span>
      }
    }
  </tabs.Tabs>
}
