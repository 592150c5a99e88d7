// Plays notes through the browser's synthesizer.
import browser
import storage
import ./mixer { Mixer, Tone, faintest }
import ./notes { Note }

live muted = storage.slot("muted", false)
pub live is_on = not @muted.value

var audio: AudioContext? = none
var mix = Mixer()

pub fn toggle() {
  @muted.set(@is_on)
  warm_up()
}

// A browser allows sound to start only during a click or a key press.
pub fn warm_up() {
  if @is_on and @audio is none and window.supports("AudioContext") { @audio = AudioContext() }
}

pub fn play(tune: [Note]) {
  context = @audio else return
  if not @is_on { return }
  for tone in @mix.add(tune, context.current_time) { play_tone(context, tone) }
}

fn play_tone(context: AudioContext, tone: Tone) {
  (note, start, end) = (tone.note, tone.start, tone.end())
  source = match note.voice {
    :thud => OscillatorNode(context, type: :triangle)
    :chime => OscillatorNode(context, type: :sine)
    :buzz => OscillatorNode(context, type: :sawtooth)
  }

  source.frequency.set_value_at_time(note.pitch, start)
  if note.voice != :chime {
    source.frequency.exponential_ramp_to_value_at_time(note.pitch * 0.6, end)
  }

  volume = GainNode(context)
  volume.gain.set_value_at_time(note.volume * tone.gain, start)
  volume.gain.exponential_ramp_to_value_at_time(faintest * tone.gain, end)
  source.connect(volume)
  volume.connect(context.destination)
  source.start(start)
  source.stop(end)
}
