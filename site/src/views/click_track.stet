// Plays a click for each beat and a note for each syllable, so that the singer can try the pace.
import browser
import ../rules/phrase { Cue, Phrase }

// Sounds are handed to the browser this many seconds early, which keeps them evenly spaced.
const lead_seconds = 0.15
const tune_hertz = [392.0, 440.0, 523.3, 440.0, 392.0, 329.6, 293.7, 329.6]

// A browser allows sound only after a click or a key press, so this is made for the first note.
var audio: AudioContext? = none

// Plays until its task is stopped, and returns at once in a browser that has no sound.
pub fn play(phrase: Phrase, speed: F64) {
  if @audio is none and window.supports("AudioContext") { @audio = AudioContext() }
  context = copy (@audio else return)
  started = context.current_time + 0.03
  var played = 0.0
  loop {
    now = context.current_time - started
    for cue in phrase.cues(speed, max(played, now), now + lead_seconds) {
      sound(context, cue, started + cue.seconds, phrase.syllable_seconds(speed))
    }

    played = now + lead_seconds
    await sleep(40ms)
  }
}

fn sound(context: AudioContext, cue: Cue, start: F64, syllable_seconds: F64) {
  match cue.sound {
    :downbeat => beep(context, 1760.0, start, 0.05)
    :beat => beep(context, 1320.0, start, 0.03)
    :syllable(number) =>
      beep(context, tune_hertz[number % tune_hertz.size], start, min(0.4, syllable_seconds))
  }
}

fn beep(context: AudioContext, hertz: F64, start: F64, seconds: F64) {
  tone = OscillatorNode(context, frequency: hertz, type: :triangle)
  volume = GainNode(context)
  volume.gain.set_value_at_time(0.25, start)
  volume.gain.exponential_ramp_to_value_at_time(0.005, start + seconds)
  tone.connect(volume)
  volume.connect(context.destination)
  tone.start(start)
  tone.stop(start + seconds)
}
