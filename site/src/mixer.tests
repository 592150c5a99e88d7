import ./alley { Event, Alley }
import ./floors { floors, shot }
import ./notes { Note }

// How loud the tones are together, by Web Audio's formula for an exponential ramp.
fn total_at(tones: [Tone], time: F64) -> F64 {
  var total = 0.0
  for tone in tones {
    if time < tone.start or time >= tone.start + tone.note.length { continue }
    part = (time - tone.start) / tone.note.length
    total += tone.gain * tone.note.volume.pow(1.0 - part) * 0.001.pow(part)
  }

  total
}

// Tones only fade, so the loudest moment is one at which a tone starts.
fn is_within_full_volume(tones: [Tone]) -> Bool {
  tones.all(tone => total_at(tones, tone.start) <= 1.0 + 1e-9)
}

// All that's played during a shot, at 60 frames a second.
fn tones_of(floor: Int, degrees: F64, power: Int) -> List<Tone> {
  var alley = Alley(floors[floor - 1].plan), mixer = Mixer(), tones = List<Tone>(), now = 0.0
  alley.bowl(shot(degrees, power))
  while alley.phase != :ready {
    var events = List<Event>()
    for _ in 0..4 { alley.step(edit events) }
    now += 1.0 / 60.0
    tones.append(mixer.add(events.flat_map(notes.for_event), now))
  }

  tones
}

test "a hard shot on floor 2 stays within full volume, and all of it is heard" {
  tones = tones_of(2, 51, 100)
  expect tones.size == 10 and is_within_full_volume(tones)
}

test "nor does the hardest shot at any angle, on any floor" {
  floor = each(1..=8)
  for degrees in -69..=69 by 3 {
    expect is_within_full_volume(tones_of(floor, F64(degrees), 100))
  }
}

type Percent = Int where 1 <= it <= 100
type Tenths = Int where 0 <= it <= 5
data Sketch { volume: Percent, hundredths: Percent, delay: Tenths }
type Sketches = List<Sketch> where it.size <= 5
type Plays = List<(u8, Sketches)> where it.size <= 12

fn sound_together(a: Tone, b: Tone) -> Bool { a.start < b.end() and b.start < a.end() }

test "whatever is played, the total is within full volume, and no note is turned down for nothing" (
  plays: Plays,
) {
  var mixer = Mixer(), asked = List<Tone>(), played = List<Tone>(), now = 0.0
  for (ms, sketches) in plays {
    now += F64(ms) / 1000.0
    tune = sketches.map(sketch => Note {
      voice: :thud,
      pitch: 100.0,
      volume: F64(sketch.volume) / 100.0,
      length: F64(sketch.hundredths) / 100.0,
      delay: F64(sketch.delay) / 10.0,
    })

    asked.append(tune.map(note => Tone { note, start: now + note.delay }))
    played.append(mixer.add(tune, now))
  }

  expect is_within_full_volume(played)
  expect played.size <= asked.size and played.all(tone => 0.0 < tone.gain <= 1.0)

  // A note that sounds alone is played as it is, and so are notes that fit together.
  all_fit = asked.all(tone => total_at(asked, tone.start) < 0.999)
  for tone in asked {
    if all_fit or asked.count(other => sound_together(tone, other)) == 1 { expect played.has(tone) }
  }
}

test "a note that's held back until after a crash is as loud as ever" {
  crash = Note { voice: :thud, pitch: 95.0, volume: 0.8, length: 0.2 }
  var mixer = Mixer()
  tones = mixer.add([crash, crash] + notes.grumble, 0.0)
  expect tones.map(tone => tone.gain) == [0.625, 0.625, 1.0, 1.0]
}
