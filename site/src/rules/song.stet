// The song, its fastest lyric, and what becomes of them when the playback is sped up.
import json { Json }
import ./fraction { Fraction, whole }

pub type Tenths = Decimal(1)
pub type Tempo = Tenths where 30 <= it <= 300, "Give a tempo from 30 to 300."
pub type Pace = Tenths where 1 <= it <= 20, "Give a pace from 1 to 20."
pub type BeatsPerBar = Int where 1 <= it <= 12, "Give from 1 to 12 beats."
pub type Bars = Int where 1 <= it <= 500, "Give from 1 to 500 bars."
pub type CountInBars = Int where 0 <= it <= 8, "Give from 0 to 8 bars."
pub type Syllables = Int where 1 <= it <= 200, "Give from 1 to 200 syllables."
pub type LyricBeats = Int where 1 <= it <= 64, "Give from 1 to 64 beats."
pub type Thousandths = Decimal(3)
pub type BarOneTime = Thousandths where 0 <= it <= 600, "Give from 0 to 600 seconds."
pub type StartBar = Int where 1 <= it <= 999, "Give a bar from 1 to 999."

// The tempo is in beats a minute, and `bars` is how much of the song the shot covers.
pub data Song is Json {
  tempo: Tempo,
  beats_per_bar: BeatsPerBar,
  bars: Bars,
  count_in_bars: CountInBars,
}

// A count of the director's own, and the words that it's for.
pub data GivenCount is Json { words: Text, syllables: Syllables }

// The singer's pace is the most syllables that she can sing in a second. `syllables` is the count
// for just these words, or none while they've been neither guessed nor given. `given` holds the
// director's count while `syllables` can't tell it, as when the line has other words.
pub data Lyric is Json {
  words: Text,
  syllables: Syllables?,
  beats: LyricBeats,
  singer_pace: Pace,
  given: GivenCount? = none,
}

pub fn Song.tempo_at(self, speed: Fraction) -> Fraction {
  claim result.equals(@tempo.units * speed.top, 10 * speed.bottom)

  Fraction(@tempo.units, 10).times(speed)
}

// The seconds for which the camera rolls, from the count-in to the end of the last bar.
pub fn Song.take_seconds(self, speed: Fraction) -> Fraction {
  spec beats = (@count_in_bars + @bars) * @beats_per_bar
  claim result.equals(beats * 600 * speed.bottom, @tempo.units * speed.top)

  @seconds_for(@count_in_bars + @bars).over(speed)
}

// The seconds that the shot lasts in the finished video, which has no count-in.
pub fn Song.screen_seconds(self) -> Fraction {
  claim result.equals(@bars * @beats_per_bar * 600, @tempo.units)

  @seconds_for(@bars)
}

fn Song.seconds_for(self, bars: fraction.Positive) -> Fraction {
  Fraction(bars * @beats_per_bar * 600, @tempo.units)
}

pub fn Lyric.is_counted(self) -> Bool { @syllables is not none }

pub fn Lyric.is_blank(self) -> Bool { @words.is_blank() }

// Only a counted line has a pace, a top speed or a rhythm.
pub fn Lyric.count(self) -> Syllables { @syllables else panic("the line hasn't been counted") }

// The syllables a second that the lyric takes when the song is played at this speed.
pub fn Lyric.pace_at(self, song: Song, speed: Fraction) -> Fraction {
  Fraction(@count() * song.tempo.units * speed.top, @beats * 600 * speed.bottom)
}

pub fn Lyric.is_singable_at(self, song: Song, speed: Fraction) -> Bool {
  claim result == keeps_to_pace(self, song, speed)

  if not @is_counted() { return false }
  (needed, limit) = (@pace_at(song, speed), Fraction(@singer_pace.units, 10))
  proof fraction.reducing_keeps_order(
    needed,
    @count() * song.tempo.units * speed.top,
    @beats * 600 * speed.bottom,
    limit,
    @singer_pace.units,
    10,
  )
  needed.is_at_most(limit)
}

// The fastest playback at which she can still sing the lyric.
pub fn Lyric.top_speed(self, song: Song) -> Fraction {
  claim result.equals(@singer_pace.units * @beats * 60, @count() * song.tempo.units)

  Fraction(@singer_pace.units, 10).over(@pace_at(song, whole(1)))
}

// On set the lyric lasts beats × 60 ÷ (tempo × speed) seconds, and at her pace she has to fit all
// of its syllables into that time. The tempo and the pace are both in tenths, which cancel.
pub spec fn keeps_to_pace(lyric: Lyric, song: Song, speed: Fraction) -> Bool {
  lyric.syllables is some(syllables)
    and syllables * song.tempo.units * speed.top
      <= lyric.singer_pace.units * lyric.beats * 60 * speed.bottom
}
