// Decides when each note sounds, and how loudly. Times are in seconds on the synthesizer's clock.
import ./notes { Note }

// A note fades from its volume to this, by the same ratio in each moment, and then stops.
pub const faintest = 0.001

// Only a mixer can make one of these, so nothing is played that it doesn't know of. `gain`
// is the share of the note's volume that's played.
pub type Tone { pub readonly note: Note, pub readonly start: F64, pub readonly gain: F64 = 1.0 }

pub fn Tone.end(self) -> F64 { @start + @note.length }

fn Tone.level_at(self, time: F64) -> F64 {
  if not (@start <= time < @end()) { return 0.0 }
  @gain * @note.volume * (faintest / @note.volume).pow((time - @start) / @note.length)
}

// It has the tones that are sounding, and those that are yet to start.
pub type Mixer { tones: List<Tone> = [] }

pub fn Mixer.new() -> Mixer { Mixer {} }

// Returns the tones to play for a tune that begins now. Notes that start together are turned down
// alike, just far enough to keep the total within full volume, which is 1.
pub fn Mixer.add(edit self, tune: [Note], now: F64) -> List<Tone> {
  @tones.retain(tone => tone.end() > now)
  earlier = @tones.size
  var waiting = tune.map(note => Tone { note, start: now + note.delay })
  while waiting.map(tone => tone.start).min() is some(start) {
    chord = waiting.filter(tone => tone.start == start)
    waiting.retain(tone => tone.start > start)
    gain = @gain_for(chord)

    // The synthesizer can't fade from silence.
    if gain > 0.0 { @tones.append(chord.map(tone => Tone { ..tone, gain })) }
  }

  @tones[earlier..]
}

// Tones only fade, so the total is at its loudest just as one starts.
fn Mixer.gain_for(self, chord: [Tone]) -> F64 {
  var gain = 1.0
  for starting in @tones + chord {
    wanted = chord.sum(tone => tone.level_at(starting.start))
    spare = 1.0 - @tones.sum(tone => tone.level_at(starting.start))
    if wanted > 0.0 { gain = min(gain, spare / wanted) }
  }

  gain
}
