// A drum to keep the step, and the browser's voice to call the commands.
import browser
import ../rules/cues { spoken_on }
import ../rules/drill { Foot, foot_of }
import ./editor
import ./playback

// The page sounds through this, so that a test can listen.
pub port Band {
  beat(foot: Foot)
  call(words: Text)
}

pub data BrowserBand {}

pub BrowserBand is Band {
  fn beat(self, foot: Foot) { beat_drum(is_heavy: foot == :left) }
  fn call(self, words: Text) { say_aloud(words) }
}

pub var is_on = false

// A browser allows sound only after a click or a key press, so this is made when it's turned on.
var audio: AudioContext? = none

pub fn toggle() {
  @is_on = not @is_on
  if @audio is none and window.supports("AudioContext") { @audio = AudioContext() }
}

task sound_each_step {
  run while @is_on and playback.is_playing
  restart on playback.step

  if playback.beat.gait != :halted { Band.beat(foot_of(playback.step)) }
  if spoken_on(editor.cues, playback.step) is some(words) { Band.call(words) }
}

// The bass drum falls on the left foot, with a lighter tap on the right.
fn beat_drum(is_heavy: Bool = false) {
  context = @audio else return
  now = context.current_time
  (pitch, loudness) = if is_heavy { (150.0, 0.7) } else { (260.0, 0.25) }
  skin = OscillatorNode(context, frequency: pitch, type: :triangle)
  skin.frequency.exponential_ramp_to_value_at_time(pitch / 3.0, now + 0.15)
  volume = GainNode(context)
  volume.gain.set_value_at_time(loudness, now)
  volume.gain.exponential_ramp_to_value_at_time(0.001, now + 0.25)
  skin.connect(volume)
  volume.connect(context.destination)
  skin.start(now)
  skin.stop(now + 0.25)
}

// A slow warning is cut short, since it's the word that has to be on time.
fn say_aloud(words: Str) {
  if not window.supports("speechSynthesis") { return }
  utterance = SpeechSynthesisUtterance(words)
  utterance.rate = 1.1 * playback.speed.factor
  if window.speech_synthesis.speaking { window.speech_synthesis.cancel() }
  window.speech_synthesis.speak(utterance)
}
