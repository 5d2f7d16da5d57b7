// A shot's fastest line, and the rule for whose count it has: the director's own, for just the
// words that she gave it for, or else the page's guess.
import json { Json }
import ./syllables { Syllables, are_same_words, guess }

pub type LineBeats = Int where 1 <= it <= 64, "Give from 1 to 64 beats."

// A count of the director's own, and the words that it's for.
pub data GivenCount is Json { words: Text, syllables: Syllables }

// `syllables` is the count for just these words, or none while they've been neither guessed nor
// given. A count that isn't the guess is plainly hers, so `held_count` holds hers only while
// `syllables` can't show it: when the line has other words, or the guess has come to match it.
// `given_count` finds hers in either place.
pub data Line {
  words: Text,
  syllables: Syllables?,
  held_count: GivenCount? = none,
  beats: LineBeats,
}

pub Line is Json { held_count as "given" }

pub fn Line.is_counted(self) -> Bool { @syllables is not none }

pub fn Line.is_blank(self) -> Bool { @words.is_blank() }

// What the page asks for when a line has no count.
pub table Need | noun: Str | question: Str                         | lack: Str {
  line         | "line"    | "What's the fastest line?"            | "the shot needs its line"
  count        | "count"   | "How many syllables are in the line?" | "the line needs its count"
}

pub fn Line.need(self) -> Need? {
  if @is_counted() { return none }
  if @is_blank() { :line } else { :count }
}

// Only a counted line has a pace, a top speed or a rhythm.
pub fn Line.count(self) -> Syllables { @syllables else panic("the line hasn't been counted") }

// The director's own count, whatever words the line has now. One that's the guess isn't hers.
fn Line.given_count(self) -> GivenCount? {
  if @held_count is not none or @syllables == guess(@words) { return @held_count }
  GivenCount { words: @words, syllables: try @syllables }
}

// Her count is for just the words that she gave it for. If she gave none, the line is guessed.
pub fn Line.reworded(self, words: Str) -> Line {
  claim result == Line { ..self, words, syllables: result.syllables, held_count: result.held_count }
  claim result.syllables == match @given_count() {
    some(hers) => if are_same_words(hers.words, words) { some(hers.syllables) } else { none }
    none => guess(words)
  }

  // No edit changes what she gave, so the rule above holds after any number of them.
  claim match (@given_count(), result.given_count()) {
    (some(was), some(now)) =>
      are_same_words(was.words, now.words) and was.syllables == now.syllables
    (none, none) => true
    else => false
  }

  given = @given_count() else return Line { ..self, words, syllables: guess(words) }
  if not are_same_words(given.words, words) {
    return Line { ..self, words, syllables: none, held_count: given }
  }

  // A space or a dash can bring the guess to her count, which is still hers.
  looks_guessed = guess(words) == given.syllables
  Line {
    ..self,
    words,
    syllables: given.syllables,
    held_count: if looks_guessed { given } else { none },
  }
}

// Her answer takes the place of any count that she gave before.
pub fn Line.answered(self, syllables: Syllables) -> Line {
  claim result == Line { ..self, syllables, held_count: result.held_count }
  claim result.given_count()
    == if guess(@words) == syllables { none } else { some(GivenCount { words: @words, syllables }) }

  Line { ..self, syllables, held_count: none }
}
