import format { Flat }
import ../likely { likely_list }
import ../model
import ./line { LineBeats }
import ./shot { Shot }
import ./shot_list { list_of_one }
import ./song { StartBar }
import ./syllables { Syllables }

const ballad = list_of_one(Shot {})

fn pair(open: Own, next: Own) -> ShotList {
  ShotList { ..ballad, shots: [Own { ..open, id: 0 }, Own { ..next, id: 1 }] }
}

fn on_bars(first: StartBar, last: Int) -> Own {
  Own { ..ballad.shots[0], start_bar: first, bars: last - first + 1 }
}

test "shots that touch, overlap or nest are joined, whichever comes first in the song" {
  (other, both) = each(
    (on_bars(25, 28), on_bars(17, 28)),
    (on_bars(13, 16), on_bars(13, 24)),
    (on_bars(23, 26), on_bars(17, 26)),
    (on_bars(19, 20), on_bars(17, 24)),
    (on_bars(17, 24), on_bars(17, 24)),
    (on_bars(25, 516), on_bars(17, 516)),
  )

  expect join_next(pair(on_bars(17, 24), other), 0).shots == [both]
  expect join_next(pair(other, on_bars(17, 24)), 0).shots == [both]
}

test "a joined shot can end after bar 999" {
  expect join_next(pair(on_bars(999, 1497), on_bars(998, 998)), 0).shots == [on_bars(998, 1497)]
}

test "a gap of one bar, a 501st bar and the end of the list are refused" {
  verse = on_bars(17, 24)
  expect join_next(pair(verse, each(on_bars(26, 29), on_bars(12, 15))), 0) fails Refusal.apart
  expect join_next(pair(verse, on_bars(25, 517)), 0) fails Refusal.too_long(501)
  expect join_next(pair(verse, verse), 1) fails Refusal.no_next
  expect join_next(ballad, 0) fails Refusal.no_next
}

fn singing(words: Str, syllables: Syllables?, beats: LineBeats) -> Own {
  Own { ..ballad.shots[0], line: Flat(Line { words, syllables, beats }) }
}

test "the faster line is kept, from either shot" {
  (kept, dropped) = each(
    (singing("few but quick", 4, 2), singing("many", 7, 4)),
    (singing("many but long", 9, 5), singing("few", 7, 4)),
  )

  expect join_next(pair(kept, dropped), 0).shots == [kept]
  expect join_next(pair(dropped, kept), 0).shots == [kept]
}

test "the open shot keeps its line when there's nothing to choose between them" {
  open = singing("first", 7, 4)
  expect join_next(pair(open, singing("second", 14, 8)), 0).shots == [open]
}

test "a line with no count is refused in either shot, after any other refusal" {
  (uncounted, other) = each(
    (singing("きらきら", none, 64), singing("counted", 200, 1)),
    (singing("", none, 4), singing("counted", 7, 4)),
    (singing("きらきら", none, 8), singing(" ", none, 4)),
    (singing("きらきら", none, 8), singing("ひかる", none, 1)),
    (singing("", none, 8), singing("", none, 1)),
  )

  expect join_next(pair(uncounted, other), 0) fails Refusal.uncounted
  expect join_next(pair(other, uncounted), 0) fails Refusal.uncounted
  expect join_next(pair(other, uncounted), 1) fails Refusal.no_next
  expect join_next(pair(uncounted, Own { ..other, start_bar: 10 }), 0) fails Refusal.apart
  expect join_next(
    pair(uncounted, Own { ..other, start_bar: 2, bars: 500 }),
    0,
  ) fails Refusal.too_long(501)
}

test "a joined shot gains just the lamps that it lacks" {
  (mains, leds, faster) =
    (Lamp(:mains_50), Lamp(:dimmed_led), Lamp { kind: :dimmed_led, pulses: 2000 })
  open = Own { ..ballad.shots[0], lamps: [leds, mains] }
  next = Own { ..open, lamps: [faster, mains, leds] }
  expect join_next(pair(open, next), 0).shots[0].lamps == [leds, mains, faster]
}

fn has_bar(shot: Shot, bar: Int) -> Bool { shot.start_bar <= bar <= shot.last_bar() }

fn bars_in(shots: [Shot]) -> List<Int> {
  List.filled_by(1500, bar => bar).filter(bar => shots.any(shot => has_bar(shot, bar)))
}

test "a join covers the bars of both, and the plain model gives it no rate that either lacks" (
  seed: u64,
) {
  list = likely_list(seed)
  for at in 0..list.shots.size - 1 {
    both = [list.shot(at), list.shot(at + 1)]
    bars = bars_in(both)
    if bars[bars.size - 1] - bars[0] >= bars.size {
      expect join_next(list, at) fails Refusal.apart
      continue
    }

    if both.any(shot => shot.lyric.line.syllables is none) {
      expect join_next(list, at) fails Refusal.uncounted
      continue
    }

    after = join_next(list, at)
    expect bars_in([after.shot(at)]) == bars and after.shared == list.shared
    expect after.shots[..at] == list.shots[..at] and after.shots[at + 1..] == list.shots[at + 2..]
    for plan in model.plans(after.shot(at)) {
      expect both.all(shot => model.plans(shot).any(alone => alone.rate == plan.rate))
    }
  }
}
