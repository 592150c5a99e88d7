// Keeps one press to one deed, as dialogs come and go under it. This listens on the window, ahead
// of every handler, so it covers each dialog and control without their help.
import browser
import ./geometry { Vector, point }

// A press this soon after a click that closed a dialog, and within this many pixels of it, is the
// second half of a double click.
const echo_time = 500ms
const echo_reach = 40.0

// A click or a tap, and the dialogs that were open when it came.
data Click { event: browser.PointerEvent, dialogs: List<HTMLDialogElement> }

var recent_click: Click? = none
var is_echo = false

task watch_presses {
  window.on_pointerdown(event => begin_press(event), capture: true)
  window.on_touchstart(event => if @is_echo { ignore(event) }, capture: true, passive: false)
  window.on_mousedown(event => if @is_echo { ignore(event) }, capture: true)
  window.on_click(event => end_press(event), capture: true)
  await until false
}

fn open_dialogs() -> List<HTMLDialogElement> { document.query_selector_all("dialog[open]").list() }

fn place_of(event: browser.PointerEvent) -> Vector { point(event.client_x, event.client_y) }

fn ignore(event: Event) {
  event.prevent_default()
  event.stop_propagation()
}

fn begin_press(event: browser.PointerEvent) {
  @is_echo = @recent_click is some(click)
    and click.dialogs.any(dialog => not open_dialogs().has(dialog))
    and place_of(event).distance_to(place_of(click.event)) <= echo_reach
  if @is_echo { event.stop_propagation() }
}

fn end_press(event: browser.PointerEvent) {
  // A click that a key makes has no count.
  if event.detail == 0 { return }
  if @is_echo { ignore(event) } else { remember(Click { event, dialogs: open_dialogs() }) }
}

action remember(click: Click) {
  restart if running

  @recent_click = click
  await sleep(echo_time)
  @recent_click = none
}
