// The care of the focus, so that the keys play the game unless someone has tabbed to a control.
import browser

// Space presses whichever button has the focus, and the next thing to do is to bowl. Window.focus
// would scroll to the button, which on a phone takes the plan out of sight.
pub action resume_play() {
  restart if running

  await next_draw()
  document.element("button#bowl").focus(prevent_scroll: true)
}

// A control that acts on a key by itself keeps that key from the shortcuts.
pub fn keep_arrows(event: KeyEvent) {
  if event.key.starts_with("Arrow") { event.stop_propagation() }
}

pub fn keep_space(event: KeyEvent) {
  if event.key == " " { event.stop_propagation() }
}
