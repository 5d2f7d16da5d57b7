// The fastest lyric as a loop for the preview. Its syllables are evenly spread over its beats, and
// then there's a rest until the next bar.
import ./song { Lyric, Song }
import ./syllables

pub data Phrase { song: Song, lyric: Lyric }
pub data Word { text: Text, is_sung: Bool }

pub fn Phrase.loop_beats(self) -> Int {
  (@lyric.line.beats + 1).ceil_div(@song.beats_per_bar) * @song.beats_per_bar
}

// How far into the loop the record is, in beats, after so many of its own seconds.
pub fn Phrase.beat_at(self, song_seconds: F64) -> F64 {
  (song_seconds * F64(@song.tempo) / 60.0).floor_mod(F64(@loop_beats()))
}

// This is 0 when her mouth is shut, and 1 in the middle of a syllable.
pub fn Phrase.mouth_at(self, beat: F64) -> F64 {
  if beat >= F64(@lyric.line.beats) { return 0.0 }
  (180.0 * beat * F64(@lyric.line.count()) / F64(@lyric.line.beats)).to_radians().sin().abs()
}

// Each word takes its guessed share of the line, even if the total has been corrected.
pub fn Phrase.words_at(self, beat: F64) -> List<Word> {
  syllables_sung = beat / F64(@lyric.line.beats) * F64(syllables.count(@lyric.line.words))
  var words = List<Word>(), before = 0
  for text in @lyric.line.words.words() {
    words.push(Word { text, is_sung: F64(before) <= syllables_sung })
    before += syllables.count(text)
  }

  words
}

pub type Sound = downbeat | beat | syllable(number: Int)

// A click or a note, and when it sounds.
pub data Beep { seconds: F64, sound: Sound }

// The clicks and syllables from one time up to another, in seconds from the start of a playback at
// this speed. They aren't in order.
pub fn Phrase.beeps(self, speed: F64, from: F64, to: F64) -> List<Beep> {
  loop_seconds = F64(@loop_beats()) * @beat_seconds(speed)
  var beeps = List<Beep>()
  for round in (from / loop_seconds).to_int_clamped()..=(to / loop_seconds).to_int_clamped() {
    for beep in @beeps_of_one_loop(speed) {
      seconds = F64(round) * loop_seconds + beep.seconds
      if from <= seconds < to { beeps.push(Beep { ..beep, seconds }) }
    }
  }

  beeps
}

fn Phrase.beeps_of_one_loop(self, speed: F64) -> List<Beep> {
  clicks = List.filled_by(@loop_beats(), beat => Beep {
    seconds: F64(beat) * @beat_seconds(speed),
    sound: if beat % @song.beats_per_bar == 0 { :downbeat } else { :beat },
  })

  clicks + List.filled_by(@lyric.line.count(), number => Beep {
    seconds: F64(number) * @syllable_seconds(speed),
    sound: :syllable(number),
  })
}

fn Phrase.beat_seconds(self, speed: F64) -> F64 { 60.0 / F64(@song.tempo) / speed }

pub fn Phrase.syllable_seconds(self, speed: F64) -> F64 {
  @beat_seconds(speed) * F64(@lyric.line.beats) / F64(@lyric.line.count())
}
