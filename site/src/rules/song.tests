const waltz = Song { tempo: 90, beats_per_bar: 3, bars: 16, count_in_bars: 2 }
const verse = Lyric { line: Line { words: "", syllables: 8, beats: 4 }, singer_pace: 7.5 }

test "the tempo and the lyric speed up with the playback" {
  expect waltz.tempo_at(Fraction(25, 12)) == Fraction(375, 2)
  expect verse.pace_at(waltz, whole(1)) == whole(3)
  expect verse.pace_at(waltz, Fraction(25, 12)) == Fraction(25, 4)
}

test "a take has a count-in and is sped up, and the finished shot isn't" {
  expect waltz.take_seconds(whole(2)) == whole(18)
  expect waltz.screen_seconds() == whole(32)
}

test "she can sing at exactly her pace, and no faster" {
  expect verse.top_speed(waltz) == Fraction(5, 2)
  expect verse.is_singable_at(waltz, Fraction(5, 2))
  expect not verse.is_singable_at(waltz, Fraction(2501, 1000))
}

test "the top speed is the last that's singable" (song: Song, lyric: Lyric) {
  if not lyric.line.is_counted() {
    expect not lyric.is_singable_at(song, Fraction(1, 1000))
    return
  }

  top = lyric.top_speed(song)
  expect lyric.is_singable_at(song, top)
  expect not lyric.is_singable_at(song, top.times(Fraction(1001, 1000)))
}
