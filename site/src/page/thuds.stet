// The sound of putty hitting things.
import browser
import storage
import ../physics/tray { Knock }

live choice = storage.slot("sound", true)
pub live is_on = @choice.value

// A browser allows sound only after a click or a key press, so this is made for the first throw.
var audio: AudioContext? = none

pub fn toggle() { @choice.set(not @is_on) }

pub fn warm_up() {
  if @is_on and @audio is none and window.supports("AudioContext") { @audio = AudioContext() }
}

// A thud is a low note that sags and fades. Each die has its own pitch.
pub fn play(knock: Knock) {
  context = @audio else return
  if not @is_on { return }

  now = context.current_time
  pitch = 170.0 + 35.0 * F64(Int(knock.die)) + 2.0 * knock.speed
  tone = OscillatorNode(context, type: :sine)
  tone.frequency.set_value_at_time(pitch, now)
  tone.frequency.exponential_ramp_to_value_at_time(0.4 * pitch, now + 0.12)
  volume = GainNode(context)
  volume.gain.set_value_at_time(min(0.01 * knock.speed, 0.3), now)
  volume.gain.exponential_ramp_to_value_at_time(0.001, now + 0.14)
  tone.connect(volume)
  volume.connect(context.destination)
  tone.start(now)
  tone.stop(now + 0.15)
}
