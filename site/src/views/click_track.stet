// Plays a click for each beat and a note for each syllable, so that the singer can try the pace.
import browser
import ../rules/phrase { Phrase, Sound }

// Sounds are handed to the browser this many seconds early, which keeps them evenly spaced.
pub const lead_seconds = 0.15
const tune_hertz = [392.0, 440.0, 523.3, 440.0, 392.0, 329.6, 293.7, 329.6]

// The browser's sound, behind a port so that a test can listen.
pub port Speaker {
  // The seconds on its own clock, which a beep's start goes by.
  now() within forever -> seconds(F64) | no_sound
  beep(hertz: F64, start: F64, seconds: F64) within forever -> queued
}

// Plays until its task is stopped, and returns at once in a browser that has no sound.
pub fn play(phrase: Phrase, speed: F64) {
  :seconds(asked) = await Speaker.now() else return
  started = asked + 0.03
  var played = 0.0
  while await Speaker.now() is :seconds(clock) {
    now = clock - started
    for due in phrase.beeps(speed, max(played, now), now + lead_seconds) {
      (hertz, seconds) = note_for(due.sound, phrase.syllable_seconds(speed))
      _ = await Speaker.beep(hertz, started + due.seconds, seconds)
    }

    played = now + lead_seconds
    await sleep(40ms)
  }
}

// A sound's pitch in hertz, and its length in seconds.
pub fn note_for(sound: Sound, syllable_seconds: F64) -> (F64, F64) {
  match sound {
    :downbeat => (1760.0, 0.05)
    :beat => (1320.0, 0.03)
    :syllable(number) => (tune_hertz[number % tune_hertz.size], min(0.4, syllable_seconds))
  }
}

// A browser allows sound only after a click or a key press, so this is made for the first note.
var audio: AudioContext? = none

pub fn open_audio() -> AudioContext? {
  if @audio is none and window.supports("AudioContext") { @audio = AudioContext() }
  @audio
}

pub data BrowserSpeaker {}

pub BrowserSpeaker is Speaker {
  fn now(self) -> Speaker.now {
    context = open_audio() else return :no_sound
    :seconds(context.current_time)
  }

  fn beep(self, hertz: F64, start: F64, seconds: F64) -> Speaker.beep {
    if open_audio() is some(context) { beep(context, hertz, start, seconds) }
    :queued
  }
}

fn beep(context: AudioContext, hertz: F64, start: F64, seconds: F64) {
  tone = OscillatorNode(context, frequency: hertz, type: :triangle)
  volume = GainNode(context)
  volume.gain.set_value_at_time(0.25, start)
  volume.gain.exponential_ramp_to_value_at_time(0.005, start + seconds)
  tone.connect(volume)
  volume.connect(context.destination)
  tone.start(start)
  tone.stop(start + seconds)
}
