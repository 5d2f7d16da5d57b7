import json
import ./adviser
import ./shot { Shot }
import ./shot_list { ShotList, list_of_one }
import ./song { Lyric }

const twinkle = "Twinkle twinkle little star"

// The first line is guessed at 7.
fn count_after(given: Int, edits: [Str]) -> Int? {
  var line = Line { words: twinkle, syllables: given, beats: 4 }
  for words in edits { line = line.reworded(words) }
  Int(try line.syllables)
}

test "a correction is for no other words, however near, and comes back with its own" {
  given = each(1, 5, 9, 200)
  other = each(
    "Oh twinkle little star",
    "Twinkle twinkle shining little star",
    "Twinkle twinkle little",
    "The sky so far",
    "...",
    "",
  )

  expect count_after(given, [other]) is none
  expect count_after(given, [other, twinkle]) == given
}

test "with no correction, a new line is guessed afresh, whether it's pasted or typed" {
  expect count_after(7, ["The sky so far"]) == 4
  expect count_after(7, ["T", "Th", "The"]) == 1
  expect count_after(7, ["", "(", "(O", "(Oh no)"]) == 2
  expect count_after(7, [each("", "...")]) is none
}

test "a correction stays hers when a dash brings the guess to it" {
  split = "Twinkle twinkle little sta-r"
  expect guess(split) == 8 and count_after(8, [split, twinkle]) == 8
  expect count_after(8, [split, "{split} oh"]) is none
}

test "a count that was asked for isn't carried into a line that can be guessed, or an empty one" {
  line = Line { words: "Party like it's 1999", syllables: 9, beats: 4 }
  expect line.reworded("Party, like it’s 1999…").syllables == 9
  other = each("party like it's 1999", "Party like it's 199", "Party like it's", "")
  expect line.reworded(other).syllables is none
}

test "a line with no count needs its words if it's blank, and otherwise its count" {
  (words, need) = each(("", Need.line), ("  ", Need.line), ("…", Need.count), ("ね", Need.count))
  expect Line { words, syllables: none, beats: 4 }.need() == need
  expect Line { words, syllables: 3, beats: 4 }.need() is none
}

type Kind = letter | silent | other

table Key         | text: Str  | kind: Kind {
  vowel           | "a"        | :letter
  capital         | "Z"        | :letter
  space           | " "        | :silent
  wide_space      | "\u{3000}" | :silent
  comma           | ","        | :silent
  curly_quote     | "’"        | :silent
  dash            | "—"        | :silent
  ellipsis        | "…"        | :silent
  japanese_stop   | "。"       | :silent
  digit           | "9"        | :other
  accented        | "é"        | :other
  loose_accent    | "\u{301}"  | :other
  kana            | "ね"       | :other
  long_vowel_mark | "ー"       | :other
  cyrillic        | "я"        | :other
  ampersand       | "&"        | :other
  heart           | "♥"        | :other
}

// An edit types a key, or nothing, over as many as two others.
type Step = retype(at: u8, over: u8, key: Key?) | give(count: u8)

fn sung(keys: [Key]) -> List<Key> { keys.filter(key => key.kind != :silent) }

fn has_only_english(keys: [Key]) -> Bool { keys.all(key => key.kind != :other) }

// The line is given so long that any count of it can be sung.
test "whatever is typed, there's advice just when the count was guessed or given" (
  steps: List<Step>,
) {
  var keys: List<Key> = [:vowel]
  var line = Line { words: "a", syllables: 1, beats: 64 }
  var hers: (List<Key>, Int)? = none
  for step in steps {
    match step {
      :give(typed) => {
        given = 1 + Int(typed) % 200
        line = line.answered(given)
        is_guess = has_only_english(keys) and given == syllables.count(line.words)
        hers = if is_guess { none } else { (sung(keys), given) }
      }
      :retype(at, over, key) => {
        from = Int(at) % (keys.size + 1)
        keys.remove_range(from, min(keys.size, from + Int(over) % 3))
        if key is some(typed) { keys.insert(from, typed) }
        line = line.reworded(keys.map(typed => Text(typed.text)).join(""))
      }
    }

    expected: Int? = match hers {
      some((counted, given)) => if counted == sung(keys) { given } else { none }
      none => if has_only_english(keys) and not sung(keys).is_empty() {
        syllables.count(line.words)
      } else {
        none
      }
    }

    expect line.syllables == expected
    shot = Shot { lyric: Lyric { line, singer_pace: 20 } }
    expect adviser.settings(shot).size == if expected is none { 0 } else { 4 }
  }
}

// So few that a session often comes back to one. Those with the same `sung` differ only in their
// spaces and punctuation, which can still change the guess.
table Wording  | text: Str    | sung: Str  | guess: Int? {
  word         | "fire"       | "fire"     | 1
  exclaimed    | " fire!"     | "fire"     | 1
  split        | "fi-re"      | "fire"     | 2
  capital      | "Fire"       | "Fire"     | 1
  repeated     | "fire, fire" | "firefire" | 2
  stray_key    | "fire1"      | "fire1"    | none
  kana         | "ね"         | "ね"       | none
  kana_stopped | "ね。"       | "ね"       | none
  dots         | "…"          | ""         | none
  empty        | ""           | ""         | none
}

type SmallCount = Int where 1 <= it <= 3
type Move = write(Wording) | give(SmallCount) | reload

test "whatever came before, a line has the count given for its words, or else the guess or none" (
  moves: List<Move>,
) {
  var wording = Wording.word
  var line = Line { words: "fire", syllables: 1, beats: 4 }
  var hers: (Wording, Int)? = none
  for move in moves {
    match move {
      :write(next) => (wording, line) = (next, line.reworded(next.text))
      :give(count) => {
        hers = if wording.guess == count { none } else { (wording, count) }
        line = line.answered(count)
      }
      :reload => {
        saved = json.encode(list_of_one(Shot { lyric: Lyric { line, singer_pace: 7 } }))
        line = json.decode<ShotList>(saved).shot(0).lyric.line
      }
    }

    expected: Int? = match hers {
      some((counted, count)) => if counted.sung == wording.sung { count } else { none }
      none => wording.guess
    }

    expect line.words == wording.text and line.syllables == expected
  }
}
