// The song, its fastest lyric, and what becomes of them when the playback is sped up.
import json { Json }
import ./fraction { Fraction, whole }
import ./line { GivenCount, Line, LineBeats }
import ./syllables { Syllables }

pub type Tenths = Decimal(1)
pub type Tempo = Tenths where 30 <= it <= 300, "Give a tempo from 30 to 300."
pub type Pace = Tenths where 1 <= it <= 20, "Give a pace from 1 to 20."
pub type BeatsPerBar = Int where 1 <= it <= 12, "Give from 1 to 12 beats."
pub type Bars = Int where 1 <= it <= 500, "Give from 1 to 500 bars."
pub type CountInBars = Int where 0 <= it <= 8, "Give from 0 to 8 bars."
pub type Thousandths = Decimal(3)
pub type BarOneTime = Thousandths where 0 <= it <= 600, "Give from 0 to 600 seconds."
pub type StartBar = Int where 1 <= it <= 999, "Give a bar from 1 to 999."

// The tempo is in beats a minute, and `bars` is how much of the song the shot covers.
pub data Song is Json {
  tempo: Tempo,
  beats_per_bar: BeatsPerBar,
  bars: Bars,
  count_in_bars: CountInBars,
}

// A line, with the most syllables that the singer can sing in a second.
pub data Lyric { line: Line, singer_pace: Pace }

// A Lyric as a card's link and the one-shot page have it, with her pace among the line's fields.
pub data WrittenLyric is Json {
  words: Text,
  syllables: Syllables?,
  beats: LineBeats,
  singer_pace: Pace,
  given: GivenCount? = none,
}

pub Lyric is StandIn {
  fn stand_in(self) -> WrittenLyric {
    // This won't compile if Line gains a field that isn't written.
    Line { words, syllables, held_count, beats } = @line
    WrittenLyric { words, syllables, beats, singer_pace: @singer_pace, given: held_count }
  }

  fn from_stand_in(take written: WrittenLyric) -> Lyric? {
    WrittenLyric { words, syllables, beats, singer_pace, given } = take written
    Lyric { line: Line { words, syllables, held_count: given, beats }, singer_pace }
  }
}

pub fn Song.tempo_at(self, speed: Fraction) -> Fraction {
  claim result.equals(@tempo.units * speed.top, 10 * speed.bottom)

  Fraction(@tempo.units, 10).times(speed)
}

// The seconds for which the camera rolls, from the count-in to the end of the last bar.
pub fn Song.take_seconds(self, speed: Fraction) -> Fraction {
  spec beats = (@count_in_bars + @bars) * @beats_per_bar
  claim result.equals(beats * 600 * speed.bottom, @tempo.units * speed.top)

  @seconds_for(@count_in_bars + @bars).over(speed)
}

// The seconds that the shot lasts in the finished video, which has no count-in.
pub fn Song.screen_seconds(self) -> Fraction {
  claim result.equals(@bars * @beats_per_bar * 600, @tempo.units)

  @seconds_for(@bars)
}

fn Song.seconds_for(self, bars: fraction.Positive) -> Fraction {
  Fraction(bars * @beats_per_bar * 600, @tempo.units)
}

// The syllables a second that the lyric takes when the song is played at this speed.
pub fn Lyric.pace_at(self, song: Song, speed: Fraction) -> Fraction {
  Fraction(@line.count() * song.tempo.units * speed.top, @line.beats * 600 * speed.bottom)
}

pub fn Lyric.is_singable_at(self, song: Song, speed: Fraction) -> Bool {
  claim result == keeps_to_pace(self, song, speed)

  if not @line.is_counted() { return false }
  (needed, limit) = (@pace_at(song, speed), Fraction(@singer_pace.units, 10))
  proof fraction.reducing_keeps_order(
    needed,
    @line.count() * song.tempo.units * speed.top,
    @line.beats * 600 * speed.bottom,
    limit,
    @singer_pace.units,
    10,
  )
  needed.is_at_most(limit)
}

// The fastest playback at which she can still sing the lyric.
pub fn Lyric.top_speed(self, song: Song) -> Fraction {
  claim result.equals(@singer_pace.units * @line.beats * 60, @line.count() * song.tempo.units)

  Fraction(@singer_pace.units, 10).over(@pace_at(song, whole(1)))
}

// On set the lyric lasts beats × 60 ÷ (tempo × speed) seconds, and at her pace she has to fit all
// of its syllables into that time. The tempo and the pace are both in tenths, which cancel.
pub spec fn keeps_to_pace(lyric: Lyric, song: Song, speed: Fraction) -> Bool {
  lyric.line.syllables is some(syllables)
    and syllables * song.tempo.units * speed.top
      <= lyric.singer_pace.units * lyric.line.beats * 60 * speed.bottom
}
