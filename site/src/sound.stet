// A thud for each piece, and a chime for each new colony. It's off until the player asks for it.
import browser
import ./rules/species { Species }

pub var is_on = false

// A browser allows sound only after a click, so this is made when sound is first turned on.
var audio: AudioContext? = none

pub fn toggle() {
  if @audio is none and window.supports("AudioContext") { @audio = AudioContext() }
  @is_on = not @is_on
  chime(:worms, 0)
}

pub fn thud() { play(82.4, 0.7) }

// Each generation sings one note higher, so a chain climbs the scale as it nears the canyon.
pub fn chime(species: Species, generation: Size) {
  play(pitch(Int(species) * 2 + generation % 10), 3)
}

// Any notes of a pentatonic scale sound well together. These are in semitones.
const scale = [0, 3, 5, 7, 10]

fn pitch(note: Int) -> F64 {
  semitones = note / scale.size * 12 + scale[note % scale.size]
  220.0 * (F64(semitones) / 12.0).exp2()
}

expect pitch(0) == 220.0 and pitch(5) == 440.0

fn play(frequency: F64, seconds: F64) {
  if not @is_on { return }
  context = @audio else return
  now = context.current_time
  tone = OscillatorNode(context, frequency: frequency, type: :triangle)
  volume = GainNode(context)
  volume.gain.set_value_at_time(0.001, now)
  volume.gain.exponential_ramp_to_value_at_time(0.14, now + 0.03)
  volume.gain.exponential_ramp_to_value_at_time(0.001, now + seconds)
  tone.connect(volume)
  volume.connect(context.destination)
  tone.start(now)
  tone.stop(now + seconds)
}
