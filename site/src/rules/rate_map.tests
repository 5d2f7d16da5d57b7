test "every mark is on the map, and works just if it's advised" (shot: Shot) {
  advised = Set.of(adviser.settings(shot).map(setting => setting.rate))
  chosen = adviser.choose(shot)
  marks = RateMap(shot, chosen?.speed).marks()
  for mark in marks {
    expect 0.0 <= mark.at.x <= 100.0 and 0.0 <= mark.at.y <= 100.0
    expect (mark.verdict == :works) == advised.has(mark.rate)
  }

  if chosen is some(setting) { expect marks.any(mark => mark.rate == setting.rate) }
}
