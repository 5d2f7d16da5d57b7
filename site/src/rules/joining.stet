// Runs a shot together with the next in the list. She sings both lines and passes under both sets'
// lamps, so the joined shot's card has to suit them all.
import ./shot_list { Own, ShotList }
import ./song { Bars }

pub type Refusal = no_next | apart | too_long(bars: Int)

pub fn join_next(list: ShotList, at: Int) -> ShotList {
  require 0 <= at < list.shots.size

  next = list.shots.get(at + 1) else fail Refusal.no_next
  both = join(list.shots[at], next)
  ShotList { ..list, shots: list.shots[..at] + [both] + list.shots[at + 2..] }
}

fn join(open: Own, next: Own) -> Own {
  if end_of(open) < next.start_bar or end_of(next) < open.start_bar { fail Refusal.apart }
  start_bar = min(open.start_bar, next.start_bar)
  length = max(end_of(open), end_of(next)) - start_bar
  bars = Bars.of(length) else fail Refusal.too_long(length)
  line = if needs_line_of(open, next) { next } else { open }
  Own {
    ..open,
    start_bar,
    bars,
    words: line.words,
    syllables: line.syllables,
    beats: line.beats,
    lamps: open.lamps + next.lamps.filter(lamp => not open.lamps.has(lamp)),
  }
}

// The bar after its last.
fn end_of(own: Own) -> Int { own.start_bar + own.bars }

// Whether the next shot's line is the faster. One with no count may be, so it mustn't be dropped
// for one that would give a card.
fn needs_line_of(open: Own, next: Own) -> Bool {
  match (open.syllables, next.syllables) {
    (some(own), some(other)) => other * open.beats > own * next.beats
    (some(_), none) => true
    (none, some(_)) => false
    (none, none) => open.words.is_blank() and not next.words.is_blank()
  }
}

pub fn explain(list: ShotList, at: Int, refusal: Refusal) -> Text {
  match refusal {
    :no_next => "There's no next shot to join “{list.title(at)}” with."
    :apart => "{name_both(list, at)} don't touch or overlap, so they can't be joined."
    :too_long(bars) => "{name_both(list, at)} cover {bars} bars, and a shot can have 500 at most."
  }
}

fn name_both(list: ShotList, at: Int) -> Text { "“{list.title(at)}” and “{list.title(at + 1)}”" }

// Names the two as they were, and says what else may have changed the open shot's card.
pub fn announce(before: ShotList, at: Int, after: ShotList) -> Text {
  (open, next, both) = (before.shots[at], before.shots[at + 1], after.shots[at])
  var text = "Joined {name_both(before, at)}."
  gained = both.lamps.size - open.lamps.size
  if gained > 0 {
    text.add(" It gained {gained.with_noun("lamp", "lamps")} from the other set.")
  }

  if both.syllables is none {
    text.add(" A line had no count, so give the faster of the two.")
    dropped = if needs_line_of(open, next) { open } else { next }
    if dropped.syllables is some(count) {
      text.add(
        " The other had {count.with_noun("syllable", "syllables")} in {dropped.beats.with_noun("beat", "beats")}."
      )
    }
  } else if needs_line_of(open, next) {
    text.add(" It took the line of “{before.title(at + 1)}”, which is faster.")
  }

  text
}
