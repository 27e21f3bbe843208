// The workshop's sounds, which are all made from short tones.
import browser
import icons { Icon }
import storage

live is_on = storage.slot("sound", true)

// A browser allows sound only after a click or a key press, so this is made for the first tone.
var audio: AudioContext? = none

// As on an instrument, a longer wire sounds lower.
pub fn pluck(length_mm: Int) {
  pitch = 19_600.0 / F64(max(length_mm, 20))
  tone(pitch, volume: 0.16, seconds: 0.7)
  tone(pitch * 2.0, volume: 0.07, seconds: 0.35)
  tone(pitch * 3.0, volume: 0.04, seconds: 0.15)
}

pub fn clink() {
  tone(2200.0 + F64(Random.below(2600)), volume: 0.035, seconds: 0.06)
}

pub fn chime() {
  for i, pitch in [523.3, 659.3, 784.0, 1046.5] {
    tone(pitch, volume: 0.1, seconds: 1.0, delay: F64(i) * 0.09)
  }
}

fn tone(pitch: F64, volume: F64, seconds: F64, delay: F64 = 0.0) {
  if not @is_on.value { return }
  if @audio is none and window.supports("AudioContext") { @audio = AudioContext() }
  context = @audio else return
  start = context.current_time + delay
  oscillator = OscillatorNode(context, frequency: pitch)
  envelope = GainNode(context)
  envelope.gain.set_value_at_time(volume, start)
  envelope.gain.exponential_ramp_to_value_at_time(0.0005, start + seconds)
  oscillator.connect(envelope)
  envelope.connect(context.destination)
  oscillator.start(start)
  oscillator.stop(start + seconds)
}

pub view SoundSwitch() {
  <button
    class="ghost icon"
    aria-label="Sound"
    aria-pressed={@is_on.value}
    data-tip="Sound"
    on.click={@is_on.set(not @is_on.value)}
  >
    <Icon name={if @is_on.value { icons.volume_2 } else { icons.volume_x }}/>
  </button>
}
