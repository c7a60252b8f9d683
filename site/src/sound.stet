// The desk bell, and the thud of a case on the carpet.
import browser
import icons { Icon }
import ./progress

// A browser allows sound only after a click or a key press, so this is made for the first bell.
var audio: AudioContext? = none

pub fn ring() {
  play(1568.0, 1568.0, loudness: 0.12, seconds: 1.2)
  play(4180.0, 4180.0, loudness: 0.03, seconds: 0.4)
}

// A heavier case lands with a lower note.
pub fn thud(kg: Int) {
  play(190.0 - 2.0 * F64(kg), 45.0, loudness: 0.25, seconds: 0.25)
}

fn play(from_hertz: F64, to_hertz: F64, loudness: F64 = 0.1, seconds: F64 = 1.0) {
  if progress.is_muted { return }
  if @audio is none and window.supports("AudioContext") { @audio = AudioContext() }
  context = @audio else return
  now = context.current_time
  tone = OscillatorNode(context, type: :sine)
  tone.frequency.set_value_at_time(from_hertz, now)
  tone.frequency.exponential_ramp_to_value_at_time(to_hertz, now + seconds)
  volume = GainNode(context)
  volume.gain.set_value_at_time(loudness, now)
  volume.gain.exponential_ramp_to_value_at_time(0.001, now + seconds)
  tone.connect(volume)
  volume.connect(context.destination)
  tone.start(now)
  tone.stop(now + seconds)
}

pub view MuteButton() {
  <button
    class="ghost icon"
    aria-label="Mute"
    data-tip="Mute"
    aria-pressed={progress.is_muted}
    on.click={progress.note_muted(not progress.is_muted)}
  >
    <Icon name={if progress.is_muted { icons.volume_x } else { icons.volume_2 }}/>
  </button>
}
