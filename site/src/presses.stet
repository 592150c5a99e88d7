// Keeps one press to one deed: a double click, a held key and a pinch bowl no stray ball, and a
// press does nothing to a dialog that came after it. This listens on the window, ahead of every
// handler, so it covers each dialog and control without their help.
import browser
import ./commands
import ./geometry { Vector, point }
import ./gesture

// A press this soon after a click that closed a dialog, and within this many pixels of it, is the
// second half of a double click.
const echo_time = 500ms
const echo_reach = 40.0

// The dialogs that are open. A key or a pointer acts only while they're as they were when it went
// down.
type Dialogs = List<HTMLDialogElement>

data Press { dialogs: Dialogs, is_echo: Bool }
data Click { dialogs: Dialogs, event: browser.PointerEvent }

var held_keys = Map<Text, Dialogs>()
var press: Press? = none
var recent_click: Click? = none

task watch_presses {
  window.on_keydown(event => begin_key(event), capture: true)
  window.on_keyup(event => end_key(event), capture: true)
  window.on_pointerdown(event => begin_press(event), capture: true)
  window.on_touchstart(event => if is_void() { ignore(event) }, capture: true, passive: false)
  window.on_mousedown(event => if is_void() { ignore(event) }, capture: true)
  window.on_click(event => end_press(event), capture: true)
  await until false
}

fn open_dialogs() -> Dialogs { document.query_selector_all("dialog[open]").list() }

fn place_of(event: browser.PointerEvent) -> Vector { point(event.client_x, event.client_y) }

fn ignore(event: Event) {
  event.prevent_default()
  event.stop_propagation()
}

fn begin_key(event: KeyboardEvent) {
  if not event.repeat {
    @held_keys[event.code] = open_dialogs()
    return
  }

  would_bowl = commands.is_bowling_key(event.key) and open_dialogs().is_empty()
  if would_bowl or @held_keys.get(event.code) != open_dialogs() { ignore(event) }
}

// Space presses a button as it's let go.
fn end_key(event: KeyboardEvent) {
  if @held_keys.swap_remove(event.code) != open_dialogs() { ignore(event) }
}

fn begin_press(event: browser.PointerEvent) {
  dialogs = open_dialogs()
  is_echo = @recent_click is some(click)
    and click.dialogs.any(dialog => not dialogs.has(dialog))
    and place_of(event).distance_to(place_of(click.event)) <= echo_reach
  @press = Press { dialogs, is_echo }

  // A finger is primary only if no other was on the screen when it landed. Any other calls the shot
  // off, wherever it lands, and doesn't reach the plan to begin a drag of its own.
  is_pinch = not event.is_primary
  if is_pinch { gesture.call_off() }
  if is_echo or is_pinch { event.stop_propagation() }
}

// A finger clicks whatever is under it as it lifts, which may be a card that has opened since.
fn is_void() -> Bool {
  @press is some(press) and (press.is_echo or press.dialogs != open_dialogs())
}

fn end_press(event: browser.PointerEvent) {
  // A click that a key makes has no count.
  if event.detail == 0 { return }
  if is_void() { ignore(event) } else { remember(Click { dialogs: open_dialogs(), event }) }
  @press = none
}

action remember(click: Click) {
  restart if running

  @recent_click = click
  await sleep(echo_time)
  @recent_click = none
}
