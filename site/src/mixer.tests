import ./floors { floors, shot }
import ./night { Event, Night }
import ./notes

// How loud the tones are together, by Web Audio's formula for an exponential ramp.
fn total_at(tones: [Tone], time: F64) -> F64 {
  var total = 0.0
  for tone in tones {
    part = (time - tone.start) / tone.note.length
    if 0.0 <= part < 1.0 {
      total += tone.gain * tone.note.volume.pow(1.0 - part) * 0.001.pow(part)
    }
  }

  total
}

// Tones only fade, so the loudest moment is one at which a tone starts.
fn is_within_full_volume(tones: [Tone]) -> Bool {
  tones.all(tone => total_at(tones, tone.start) <= 1.0 + 1e-9)
}

// All that's played during a shot, at 60 frames a second.
fn tones_of(floor: Int, degrees: F64, power: Int) -> List<Tone> {
  var night = Night(floors[floor - 1].plan), mixer = Mixer(), tones = List<Tone>(), now = 0.0
  night.bowl(shot(degrees, power))
  while night.phase != :ready {
    var events = List<Event>()
    for _ in 0..4 { night.step(edit events) }
    now += 1.0 / 60.0
    tones.append(mixer.add(events.flat_map(notes.for_event), now))
  }

  tones
}

test "a hard shot on floor 2 stays within full volume, and all of it is heard" {
  tones = tones_of(2, 51, 100)
  expect tones.size == 10 and is_within_full_volume(tones)
}
