// The lift's buttons, which choose a floor.
import widgets/tabs
import ../commands
import ../gesture
import ../floors { floors }
import ../progress
import ../session

// A click or a tap ends in a mouseup, and a key doesn't, so someone who tabs here keeps the focus.
pub view Lift() {
  <tabs.Tabs
    id="floors"
    class="lift"
    aria-label="Floors"
    items={List.filled_by(floors.size, level => level)}
    selected={session.level}
    on.select={
      gesture.call_off()
      session.go_to(value)
    }
    on.mouseup={commands.resume_play()}
    on.keydown={commands.keep_arrows(event)}
  >
    view label(level) {
      <span class="lamp">"{level + 1}"</span>
      <span class="sr-only">
        "{floors[level].title}, {progress.stars[level].with_noun("star", "stars")}"
      </span>
      <span class="stars" aria-hidden="true">
        <b>{"★".repeat(progress.stars[level])}</b>{"★".repeat(3 - progress.stars[level])}
      </span>
    }
  </tabs.Tabs>
}
