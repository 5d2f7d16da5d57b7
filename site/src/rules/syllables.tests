import json
import ./adviser
import ./shot { Shot }
import ./shot_list { ShotList, list_of_one }

test "common lyrics are counted" {
  expect count("I keep falling through the light") == 7
  expect count("Twinkle, twinkle, little star") == 7
  expect count("She loved me, wanted kisses") == 7
  expect count("Crying, going home") == 5
}

test "a hyphen splits a word as it's sung" { expect count("fi-i-ire") == 3 }

test "a dash or an ellipsis splits words too" {
  expect count("go{each("—", "–", "…", "...", "\u{a0}")}on") == 2
}

test "punctuation isn't sung" { expect count(each("  ... ! ", "“ … ” — ‘ ’")) == 0 }

test guess {
  "“I’m falling” — (through) the light…?!" => 6
  "Party like it's 1999"                   => none
  "dime que me quiere de verdad mañana"    => none
  "You & me"                               => none
  "…"                                      => none
}

test "any text can be counted" (line: Text) { expect 0 <= count(line) <= line.size }

const twinkle = "Twinkle twinkle little star"

// The first line is guessed at 7.
fn count_after(given: Int, lines: [Str]) -> Int? {
  var lyric = Lyric { words: twinkle, syllables: given, beats: 4, singer_pace: 7 }
  for line in lines { lyric = reworded(lyric, line) }
  Int(try lyric.syllables)
}

test "a correction is for no other words, however near, and comes back with its own" {
  given = each(1, 5, 9, 200)
  other = each(
    "Oh twinkle little star",
    "Twinkle twinkle shining little star",
    "Twinkle twinkle little",
    "The sky so far",
    "...",
    "",
  )

  expect count_after(given, [other]) is none
  expect count_after(given, [other, twinkle]) == given
}

test "with no correction, a new line is guessed afresh, whether it's pasted or typed" {
  expect count_after(7, ["The sky so far"]) == 4
  expect count_after(7, ["T", "Th", "The"]) == 1
  expect count_after(7, ["", "(", "(O", "(Oh no)"]) == 2
  expect count_after(7, [each("", "...")]) is none
}

test "a correction stays hers when a dash brings the guess to it" {
  split = "Twinkle twinkle little sta-r"
  expect guess(split) == 8 and count_after(8, [split, twinkle]) == 8
  expect count_after(8, [split, "{split} oh"]) is none
}

test "a count that was asked for isn't carried into a line that can be guessed, or an empty one" {
  lyric = Lyric { ..Shot {}.lyric, words: "Party like it's 1999", syllables: 9 }
  expect reworded(lyric, "Party, like it’s 1999…").syllables == 9
  other = each("party like it's 1999", "Party like it's 199", "Party like it's", "")
  expect reworded(lyric, other).syllables is none
}

type Kind = letter | silent | other

table Key         | text: Str  | kind: Kind {
  vowel           | "a"        | :letter
  capital         | "Z"        | :letter
  space           | " "        | :silent
  wide_space      | "\u{3000}" | :silent
  comma           | ","        | :silent
  curly_quote     | "’"        | :silent
  dash            | "—"        | :silent
  ellipsis        | "…"        | :silent
  japanese_stop   | "。"       | :silent
  digit           | "9"        | :other
  accented        | "é"        | :other
  loose_accent    | "\u{301}"  | :other
  kana            | "ね"       | :other
  long_vowel_mark | "ー"       | :other
  cyrillic        | "я"        | :other
  ampersand       | "&"        | :other
  heart           | "♥"        | :other
}

// An edit types a key, or nothing, over as many as two others.
type Step = retype(at: u8, over: u8, key: Key?) | give(count: u8)

fn sung(line: [Key]) -> List<Key> { line.filter(key => key.kind != :silent) }

fn has_only_english(line: [Key]) -> Bool { line.all(key => key.kind != :other) }

// The line is given so long that any count of it can be sung.
test "whatever is typed, there's advice just when the count was guessed or given" (
  steps: List<Step>,
) {
  var line: List<Key> = [:vowel]
  var lyric = Lyric { words: "a", syllables: 1, beats: 64, singer_pace: 20 }
  var hers: (List<Key>, Int)? = none
  for step in steps {
    match step {
      :give(typed) => {
        given = 1 + Int(typed) % 200
        lyric = answered(lyric, given)
        is_guess = has_only_english(line) and given == count(lyric.words)
        hers = if is_guess { none } else { (sung(line), given) }
      }
      :retype(at, over, key) => {
        from = Int(at) % (line.size + 1)
        line.remove_range(from, min(line.size, from + Int(over) % 3))
        if key is some(typed) { line.insert(from, typed) }
        lyric = reworded(lyric, line.map(typed => Text(typed.text)).join(""))
      }
    }

    expected: Int? = match hers {
      some((counted, given)) => if counted == sung(line) { given } else { none }
      none => if has_only_english(line) and not sung(line).is_empty() {
        count(lyric.words)
      } else {
        none
      }
    }

    expect lyric.syllables == expected
    expect adviser.settings(Shot { lyric }).size == if expected is none { 0 } else { 4 }
  }
}

// So few that a session often comes back to one. Those with the same `sung` differ only in their
// spaces and punctuation, which can still change the guess.
table Line     | text: Str    | sung: Str  | guess: Int? {
  word         | "fire"       | "fire"     | 1
  exclaimed    | " fire!"     | "fire"     | 1
  split        | "fi-re"      | "fire"     | 2
  capital      | "Fire"       | "Fire"     | 1
  repeated     | "fire, fire" | "firefire" | 2
  stray_key    | "fire1"      | "fire1"    | none
  kana         | "ね"         | "ね"       | none
  kana_stopped | "ね。"       | "ね"       | none
  dots         | "…"          | ""         | none
  empty        | ""           | ""         | none
}

type SmallCount = Int where 1 <= it <= 3
type Move = write(Line) | give(SmallCount) | reload

test "whatever came before, a line has the count given for its words, or else the guess or none" (
  moves: List<Move>,
) {
  var line = Line.word
  var lyric = Lyric { words: "fire", syllables: 1, beats: 4, singer_pace: 7 }
  var hers: (Line, Int)? = none
  for move in moves {
    match move {
      :write(next) => (line, lyric) = (next, reworded(lyric, next.text))
      :give(count) => {
        hers = if line.guess == count { none } else { (line, count) }
        lyric = answered(lyric, count)
      }
      :reload =>
        lyric = json.decode<ShotList>(json.encode(list_of_one(Shot { lyric }))).shot(0).lyric
    }

    expected: Int? = match hers {
      some((counted, count)) => if counted.sung == line.sung { count } else { none }
      none => line.guess
    }

    expect lyric.words == line.text and lyric.syllables == expected
  }
}
