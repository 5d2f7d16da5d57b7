import ./song { Lyric }

test "every mark is on the map, and works just if it's advised" (shot: Shot) {
  advised = Set.of(adviser.settings(shot).map(setting => setting.rate))
  chosen = adviser.choose(shot)
  marks = RateMap(shot, chosen?.speed).marks()
  for mark in marks {
    expect 0.0 <= mark.at.x <= 100.0 and 0.0 <= mark.at.y <= 100.0
    expect (mark.verdict == :works) == advised.has(mark.rate)
  }

  if chosen is some(setting) { expect marks.any(mark => mark.rate == setting.rate) }
}

// The map runs from 1× to 5×. One pulse is 180° at 50 fps, and fills the frame at twice that rate.
test "the feel and the lines of whole pulses follow the blur and the video's rate" {
  map = RateMap(Shot { feel: :underwater, blur: :crisp, final_rate: :fps_50 }, none)
  expect map.wanted() == Point { x: 50.0, y: 75.0 }
  expect map.steady_lines().map(line => (line.from.y, line.to.x)) == [(50.0, 25.0), (0.0, 0.0)]
}

test "the singer's limit covers the whole map if she can't sing the record, or none if she's quick" {
  lyric = Lyric { ..Shot {}.lyric, singer_pace: 1 }
  expect RateMap(Shot { lyric }, none).singer_limit() == 0.0
  expect RateMap(Shot { lyric: Lyric { ..lyric, singer_pace: 20 } }, none).singer_limit() is none
}
