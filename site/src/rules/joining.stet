// Runs a shot together with the next in the list. She sings both lines and passes under both sets'
// lamps, so the joined shot's card has to suit them all.
import ./lamps { Lamp }
import ./line { Line }
import ./shot_list { Own, ShotList }
import ./song { Bars }

pub type Refusal = no_next | apart | too_long(bars: Int) | uncounted

pub fn join_next(list: ShotList, at: Int) -> ShotList {
  require 0 <= at < list.shots.size
  claim succeeds == (at + 1 < list.shots.size and can_join(list.shots[at], list.shots[at + 1]))
  claim if succeeds {
    result.shared == list.shared
      and result.shots == list.shots[..at] + [result.shots[at]] + list.shots[at + 2..]
      and is_join_of(result.shots[at], list.shots[at], list.shots[at + 1])
  }

  next = list.shots.get(at + 1) else fail Refusal.no_next
  both = join(list.shots[at], next)
  ShotList { ..list, shots: list.shots[..at] + [both] + list.shots[at + 2..] }
}

fn join(open: Own, next: Own) -> Own {
  claim succeeds == can_join(open, next)
  claim if succeeds { is_join_of(result, open, next) }

  if end_of(open) < next.start_bar or end_of(next) < open.start_bar { fail Refusal.apart }
  start_bar = min(open.start_bar, next.start_bar)
  length = max(end_of(open), end_of(next)) - start_bar
  bars = Bars.of(length) else fail Refusal.too_long(length)
  if not (open.line.value.is_counted() and next.line.value.is_counted()) { fail Refusal.uncounted }
  Own {
    ..open,
    start_bar,
    bars,
    line: if is_faster(next.line.value, open.line.value) { next.line } else { open.line },
    lamps: open.lamps + next.lamps.filter(lamp => not open.lamps.has(lamp)),
  }
}

// The bar after its last.
fn end_of(own: Own) -> Int { own.start_bar + own.bars }

fn is_faster(one: Line, other: Line) -> Bool {
  one.syllables is some(more)
    and other.syllables is some(fewer)
    and more * other.beats > fewer * one.beats
}

spec fn covers(own: Own, bar: Int) -> Bool { 0 <= bar - own.start_bar < own.bars }

// One starts within the other or just after it, and neither ends over 500 bars from the other's
// start. Both lines have a count.
spec fn can_join(a: Own, b: Own) -> Bool {
  a.line.value.syllables is not none
    and b.line.value.syllables is not none
    and -b.bars <= b.start_bar - a.start_bar <= a.bars
    and a.start_bar + a.bars - b.start_bar <= 500
    and b.start_bar + b.bars - a.start_bar <= 500
}

spec fn is_join_of(both: Own, open: Own, next: Own) -> Bool {
  (every bar: Int {
    covers(both, bar) == (covers(open, bar) or covers(next, bar))
  })
    and (both.id, both.name, both.feel, both.blur) == (open.id, open.name, open.feel, open.blur)
    and both.picked_rate == open.picked_rate
    and (both.count_in_bars, both.takes) == (open.count_in_bars, open.takes)
    and (every lamp: Lamp {
      both.lamps.has(lamp) == (open.lamps.has(lamp) or next.lamps.has(lamp))
    })
    and (both.line == open.line or both.line == next.line)
    and is_as_fast(both.line.value, open.line.value)
    and is_as_fast(both.line.value, next.line.value)
}

// Nobody can tell how fast a line with no count is, so it's never safe to keep or to drop.
spec fn is_as_fast(a: Line, b: Line) -> Bool {
  a.syllables is some(more) and b.syllables is some(fewer) and more * b.beats >= fewer * a.beats
}

pub fn explain(list: ShotList, at: Int, refusal: Refusal) -> Text {
  match refusal {
    :no_next => "There's no next shot to join “{list.title(at)}” with."
    :apart => "{name_both(list, at)} don't touch or overlap, so they can't be joined."
    :too_long(bars) => "{name_both(list, at)} cover {bars} bars, and a shot can have 500 at most."
    :uncounted => "{name_needs(list, at)} before the shots can be joined."
  }
}

fn name_needs(list: ShotList, at: Int) -> Text {
  [at, at + 1]
    .filter_map(place => {
      need = try list.shots[place].line.value.need()
      "“{list.title(place)}” needs its {need.noun}"
    })
    .join(" and ")
}

fn name_both(list: ShotList, at: Int) -> Text { "“{list.title(at)}” and “{list.title(at + 1)}”" }

// Names the two as they were, and says what else may have changed the open shot's card.
pub fn announce(before: ShotList, at: Int, after: ShotList) -> Text {
  (open, next, both) = (before.shots[at], before.shots[at + 1], after.shots[at])
  var text = "Joined {name_both(before, at)}."
  gained = both.lamps.size - open.lamps.size
  if gained > 0 {
    text.add(" It gained {gained.with_noun("lamp", "lamps")} from the other set.")
  }

  if is_faster(next.line.value, open.line.value) {
    text.add(" It took the line of “{before.title(at + 1)}”, which is faster.")
  }

  text
}
