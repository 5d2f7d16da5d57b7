import ./line { Line }

// At double speed a beat lasts a quarter of a second, and the loop is one bar of three.
const waltz = Phrase {
  song: Song { tempo: 120, beats_per_bar: 3, bars: 8, count_in_bars: 1 },
  lyric: Lyric { line: Line { words: "little darling", syllables: 4, beats: 2 }, singer_pace: 8 },
}

test "the clicks and the syllables come at the playback speed" {
  beeps = waltz.beeps(2.0, 0.0, 1.0)
  expect beeps.filter(beep => beep.sound == :downbeat).map(beep => beep.seconds) == [0.0, 0.75]
  expect beeps.filter(beep => beep.sound == :beat).map(beep => beep.seconds) == [0.25, 0.5]
  expect beeps.filter(beep => beep.sound is :syllable(_)).map(beep => beep.seconds)
    == [0.0, 0.125, 0.25, 0.375, 0.75, 0.875]
}

test "asking in two parts neither drops nor repeats a beep" {
  split = F64(each(0..=40)) / 8.0
  expect waltz.beeps(2.0, 0.0, split).size + waltz.beeps(2.0, split, 5.0).size
    == waltz.beeps(2.0, 0.0, 5.0).size
}

test "her mouth opens once for each syllable, and rests after the line" {
  expect waltz.mouth_at(0.25).is_near(1.0, 1e-9)
  expect waltz.mouth_at(0.5).is_near(0.0, 1e-9)
  expect waltz.mouth_at(2.25) == 0.0
}
