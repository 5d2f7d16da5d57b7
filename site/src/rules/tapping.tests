fn tempo_after(gaps: [Duration]) -> Tempo? {
  var taps = Taps(), now = Clock.now()
  taps.add(now)
  for gap in gaps {
    now = now + gap
    taps.add(now)
  }

  taps.tempo()
}

// 700 ms is 85.7 BPM.
test "the tempo is the nearest whole one" { expect tempo_after([700ms, 700ms]) == 86 }

test "the tempo follows the latest taps" {
  expect tempo_after(List.filled(20, 1s) + List.filled(11, 500ms)) == 120
}

test "taps that are too quick for a song give no tempo" {
  gap = each(0ms, 100ms)
  expect tempo_after([gap, gap]) is none
}
