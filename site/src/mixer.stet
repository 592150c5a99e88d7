// Decides when each note sounds, and how loudly. Times are in seconds on the synthesizer's clock.
import ./notes { Note }

// A note fades from its volume to this, by the same ratio in each moment, and then stops.
pub const faintest = 0.001

// Only a mixer can make one of these, so nothing is played that it doesn't know of. `gain`
// is the share of the note's volume that's played.
pub type Tone { pub readonly note: Note, pub readonly start: F64, pub readonly gain: F64 = 1.0 }

pub fn Tone.end(self) -> F64 { @start + @note.length }

pub type Mixer {}

pub fn Mixer.new() -> Mixer { Mixer {} }

// Returns the tones to play for a tune that begins now.
pub fn Mixer.add(edit self, tune: [Note], now: F64) -> List<Tone> {
  tune.map(note => Tone { note, start: now + note.delay })
}
