// Where a take starts and ends in the recording, for a song of one steady tempo.
import ./fraction { Fraction, Positive }
import ./shot { Shot }

pub type Ticks = Int where it >= 0

// The three times are from the start of the recording, in ticks of which a millisecond and a bar
// are both a whole number, so that nothing is rounded. `wait` is the seconds on set for which the
// count-in runs before the recording starts, if it has to.
pub data Cues {
  ticks_a_second: Positive,
  wait: Fraction?,
  cue: Ticks,
  first_bar: Ticks,
  out: Ticks,
}

pub fn Cues.new(shot: Shot, speed: Fraction) -> Cues {
  spec count_in_bar = shot.start_bar - shot.song.count_in_bars
  claim result.ticks_a_second == 1000 * shot.song.tempo.units
  claim result.first_bar == true_start(shot, shot.start_bar)
  claim result.out == true_start(shot, shot.start_bar + shot.song.bars)
  claim result.cue == max(0, true_start(shot, count_in_bar))
  claim (result.wait is not none) == (true_start(shot, count_in_bar) < 0)
  claim if result.wait is some(wait) {
    wait.equals(-true_start(shot, count_in_bar) * speed.bottom, result.ticks_a_second * speed.top)
  }

  // Playback never starts after she has to sing, or stops before.
  claim result.cue <= result.first_bar < result.out

  ticks_a_second = 1000 * shot.song.tempo.units
  bar = 600_000 * shot.song.beats_per_bar
  first_bar = shot.bar_one_at.units * shot.song.tempo.units + (shot.start_bar - 1) * bar
  count_in = first_bar - shot.song.count_in_bars * bar
  Cues {
    ticks_a_second,
    wait: if count_in < 0 {
      Fraction(-count_in * speed.bottom, ticks_a_second * speed.top)
    } else {
      none
    },
    cue: max(0, count_in),
    first_bar,
    out: first_bar + shot.song.bars * bar,
  }
}

// The nearest whole number of them.
pub fn Cues.milliseconds(self, time: Ticks) -> Ticks {
  claim is_nearest_millisecond(result, time, @ticks_a_second)

  (2000 * time + @ticks_a_second) / (2 * @ticks_a_second)
}

// When a bar starts, in seconds times the tempo's tenths times 1,000. A beat lasts 600 seconds over
// those tenths. A count-in can reach back to bar 0 and before.
pub spec fn true_start(shot: Shot, bar: Int) -> Int {
  shot.bar_one_at.units * shot.song.tempo.units + (bar - 1) * shot.song.beats_per_bar * 600 * 1000
}

// Whether it's the nearest to top/bottom seconds. A half goes up.
pub spec fn is_nearest_millisecond(shown: Int, top: Int, bottom: Int) -> Bool {
  (2 * shown - 1) * bottom <= 2000 * top < (2 * shown + 1) * bottom
}

// Any wait, plus the time from cue to out at the card's speed, is exactly the take's length.
pub proof fn the_cues_span_the_take(shot: Shot, speed: Fraction) {
  claim if Cues(shot, speed) returns cues {
    if shot.song.take_seconds(speed) returns length {
      (top, bottom) = ((cues.out - cues.cue) * speed.bottom, cues.ticks_a_second * speed.top)
      match cues.wait {
        none => length.equals(top, bottom)
        some(wait) => length.equals(wait.top * bottom + top * wait.bottom, wait.bottom * bottom)
      }
    }
  }

  if Cues(shot, speed) returns cues {
    if shot.song.take_seconds(speed) returns length {
      beats = (shot.song.count_in_bars + shot.song.bars) * shot.song.beats_per_bar
      early = max(0, -true_start(shot, shot.start_bar - shot.song.count_in_bars))
      (played, bottom) = (cues.out - cues.cue, cues.ticks_a_second * speed.top)
      prove early + played == beats * 600_000
      prove length.equals((early + played) * speed.bottom, bottom)
      if cues.wait is some(wait) {
        parts_add_up(length, wait, early * speed.bottom, played * speed.bottom, bottom)
      }
    }
  }
}

proof fn parts_add_up(sum: Fraction, first: Fraction, a: Int, b: Int, bottom: Int) {
  require first.equals(a, bottom), sum.equals(a + b, bottom)
  claim sum.equals(first.top * bottom + b * first.bottom, first.bottom * bottom)
}
