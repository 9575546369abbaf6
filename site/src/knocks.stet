// The sound of the coin as it hits each surface.
import browser
import storage
import ./launch { Surface }

// A knock at this change of speed, in meters a second, is as loud as one gets.
const loudest_knock = 3.0

data Tone { hertz: F64, volume: F64, seconds: F64 }

live sound_choice = storage.slot("sound", true)
pub live is_on = @sound_choice.value

// A browser allows sound only after a click or a key press, so this is made for the first toss.
var audio: AudioContext? = none

pub fn toggle() {
  @sound_choice.set(not @is_on)
  get_ready()
}

pub fn get_ready() {
  if @is_on and @audio is none and window.supports("AudioContext") { @audio = AudioContext() }
}

pub fn play(surface: Surface, hardness: F64) {
  context = @audio else return
  if not @is_on { return }
  for tone in tones_of(surface) {
    ring(context, tone, min(hardness / loudest_knock, 1.0).sqrt())
  }
}

// Felt only thuds. The harder the surface, the more the coin itself rings.
fn tones_of(surface: Surface) -> [Tone; 3] {
  (thud, ringing) = match surface {
    :felt => (150.0, 0.06)
    :wood => (440.0, 0.4)
    :stone => (1250.0, 1.0)
  }

  [
    Tone { hertz: thud, volume: 0.25, seconds: 0.08 },
    Tone { hertz: 3150.0, volume: 0.06 * ringing, seconds: 0.5 * ringing },
    Tone { hertz: 5420.0, volume: 0.03 * ringing, seconds: 0.3 * ringing },
  ]
}

fn ring(context: AudioContext, tone: Tone, loudness: F64) {
  now = context.current_time
  oscillator = OscillatorNode(context, frequency: tone.hertz)
  fader = GainNode(context)
  fader.gain.set_value_at_time(tone.volume * loudness, now)
  fader.gain.exponential_ramp_to_value_at_time(0.0001, now + tone.seconds)
  oscillator.connect(fader)
  fader.connect(context.destination)
  oscillator.start(now)
  oscillator.stop(now + tone.seconds)
}
