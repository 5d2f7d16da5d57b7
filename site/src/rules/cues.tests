import ./fraction { whole }
import ./song { Song }

// Two bars of four at 120 BPM last four seconds.
test "there's a wait just when the count-in starts before the recording" {
  shot = Shot { song: Song { ..Shot {}.song, tempo: 120 }, bar_one_at: 4 }
  expect Cues(shot, whole(2)).wait is none and Cues(shot, whole(2)).cue == 0
  expect Cues(Shot { ..shot, bar_one_at: 3.999 }, whole(2)).wait == Fraction(1, 2000)
}

// A beat at 128 BPM lasts 468.75 ms.
test "half a millisecond goes up" {
  song = Song { tempo: 128, beats_per_bar: 1, bars: 1, count_in_bars: 1 }
  cues = Cues(Shot { song, start_bar: 3 }, whole(2))
  expect [cues.cue, cues.first_bar, cues.out].map(time => Int(cues.milliseconds(time)))
    == [469, 938, 1406]
}
