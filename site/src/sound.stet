// Plays notes through the browser's synthesizer.
import browser
import storage
import ./notes { Note }

live muted = storage.slot("muted", false)
pub live is_on = not @muted.value

var audio: AudioContext? = none

pub fn toggle() {
  @muted.set(@is_on)
  warm_up()
}

// A browser allows sound to start only during a click or a key press.
pub fn warm_up() {
  if @is_on and @audio is none and window.supports("AudioContext") { @audio = AudioContext() }
}

pub fn play(tune: [Note]) {
  context = @audio else return
  if not @is_on { return }
  for note in tune { play_note(context, note) }
}

fn play_note(context: AudioContext, note: Note) {
  start = context.current_time + note.delay
  end = start + note.length
  tone = match note.voice {
    :thud => OscillatorNode(context, type: :triangle)
    :chime => OscillatorNode(context, type: :sine)
    :buzz => OscillatorNode(context, type: :sawtooth)
  }

  tone.frequency.set_value_at_time(note.pitch, start)
  if note.voice != :chime {
    tone.frequency.exponential_ramp_to_value_at_time(note.pitch * 0.6, end)
  }

  volume = GainNode(context)
  volume.gain.set_value_at_time(note.volume, start)
  volume.gain.exponential_ramp_to_value_at_time(0.001, end)
  tone.connect(volume)
  volume.connect(context.destination)
  tone.start(start)
  tone.stop(end)
}
