// All that can be done by a key or by one of the desk's buttons.
import widgets/shortcuts { Command }
import ./ball { Aim }
import ./duty
import ./focus
import ./gesture
import ./session

pub type Deed = bowl | left | right | harder | softer | call_off | take_back | hint | start_over

const all: List<Command<Deed>> = [
  Command { id: :bowl, label: "Bowl", keys: "space" },
  Command { id: :left, label: "Aim left", keys: "left" },
  Command { id: :right, label: "Aim right", keys: "right" },
  Command { id: :harder, label: "Harder", keys: "up" },
  Command { id: :softer, label: "Softer", keys: "down" },
  Command { id: :call_off, label: "Call off a drag", keys: "escape" },
  Command { id: :take_back, label: "Take back", keys: "z" },
  Command { id: :hint, label: "Hint", keys: "h" },
  Command { id: :start_over, label: "Start over", keys: "r" },
]

// The Bowl button has the focus during play, so the keys that press a button bowl too.
const button_keys: List<Text> = ["space", "enter"]

// `key` is named as the browser names it.
pub fn is_bowling_key(key: Str) -> Bool {
  name: Text = if key == " " { "space" } else { key.lower_ascii() }
  button_keys.has(name) or all.any(command => command.id == :bowl and command.keys == name)
}

fn Deed.is_second_chance(self) -> Bool { self is :take_back | :hint | :start_over }

// A night shift ignores second chances, so their keys are neither listed nor taken there.
pub live available = all.filter(command => not (duty.is_on and command.id.is_second_chance()))

pub fn run(deed: Deed) {
  // A drag that went on would bowl a ball that nobody meant to.
  if deed != :bowl { gesture.call_off() }
  match deed {
    :bowl => gesture.bowl()
    :left => nudge(-0.5, 0)
    :right => nudge(0.5, 0)
    :harder => nudge(0, 1)
    :softer => nudge(0, -1)
    :call_off => return
    :take_back => session.make(:take_back)
    :hint => session.make(:take_hint)
    :start_over => session.make(:start_over)
  }

  if deed.is_second_chance() { focus.resume_play() }
}

fn nudge(degrees: F64, power: F64) {
  aim = Aim.nearest(session.aim.degrees + degrees, F64(session.aim.power) + power)
  session.make(:set_aim(aim))
}
