import json
import ./adviser
import ./shot { Shot }
import ./shot_list { ShotList, list_of_one }

test "common lyrics are counted" {
  expect count("I keep falling through the light") == 7
  expect count("Twinkle, twinkle, little star") == 7
  expect count("She loved me, wanted kisses") == 7
  expect count("Crying, going home") == 5
}

test "a hyphen splits a word as it's sung" { expect count("fi-i-ire") == 3 }

test "a dash or an ellipsis splits words too" {
  expect count("go{each("—", "–", "…", "...", "\u{a0}")}on") == 2
}

test "punctuation isn't sung" { expect count(each("  ... ! ", "“ … ” — ‘ ’")) == 0 }

test can_guess {
  "“I’m falling” — (through) the light…?!" => true
  "Party like it's 1999"                   => false
  "dime que me quiere de verdad mañana"    => false
  "You & me"                               => false
  "…"                                      => false
}

test "any text can be counted" (line: Text) { expect 0 <= count(line) <= line.size }

// The first line is guessed at 7.
fn count_after(corrected: Int, lines: [Str]) -> Int {
  var lyric = Lyric {
    words: "Twinkle twinkle little star",
    syllables: corrected,
    beats: 4,
    singer_pace: 7,
  }

  for line in lines { lyric = reworded(lyric, line) }
  lyric.count()
}

test "an edit at either end or in the middle keeps the correction" {
  expect count_after(9, ["Oh twinkle little star"]) == 8
  expect count_after(9, ["Twinkle twinkle shining little star"]) == 11
  expect count_after(5, ["Twinkle twinkle little"]) == 4
}

test "a new line is guessed afresh, whether it's pasted or typed" {
  expect count_after(9, ["The sky so far"]) == 4
  expect count_after(9, ["T", "Th", "The"]) == 1
  expect count_after(9, ["", "(", "(O", "(Oh no)"]) == 2
}

test "a line with nothing to sing leaves the count, and an edit keeps it within its limits" {
  expect count_after(9, ["..."]) == 9
  expect count_after(1, ["Twinkle twinkle little"]) == 1
  expect count_after(200, ["Twinkle twinkle little star oh"]) == 200
}

test "a count that was given isn't carried into a line that can be guessed, or an empty one" {
  lyric = Lyric { ..Shot {}.lyric, words: "Party like it's 1999", syllables: 9 }
  expect reworded(lyric, "Party, like it’s 1999…").syllables == 9
  expect reworded(lyric, "Party like it's").syllables == 4
  expect reworded(lyric, each("party like it's 1999", "Party like it's 199", "")).syllables is none
}

type Kind = letter | silent | other

table Key         | text: Str  | kind: Kind {
  vowel           | "a"        | :letter
  capital         | "Z"        | :letter
  space           | " "        | :silent
  wide_space      | "\u{3000}" | :silent
  comma           | ","        | :silent
  curly_quote     | "’"        | :silent
  dash            | "—"        | :silent
  ellipsis        | "…"        | :silent
  japanese_stop   | "。"       | :silent
  digit           | "9"        | :other
  accented        | "é"        | :other
  loose_accent    | "\u{301}"  | :other
  kana            | "ね"       | :other
  long_vowel_mark | "ー"       | :other
  cyrillic        | "я"        | :other
  ampersand       | "&"        | :other
  heart           | "♥"        | :other
}

// An edit types a key, or nothing, over as many as two others.
type Step = retype(at: u8, over: u8, key: Key?) | give(count: u8)

fn sung(line: [Key]) -> List<Key> { line.filter(key => key.kind != :silent) }

fn has_only_english(line: [Key]) -> Bool { line.all(key => key.kind != :other) }

// The line is given so long that any count of it can be sung.
test "whatever is typed, there's advice just when the count was guessed or given" (
  steps: List<Step>,
) {
  var line: List<Key> = [:vowel]
  var lyric = Lyric { words: "a", syllables: 1, beats: 64, singer_pace: 20 }
  var has_count = true
  for step in steps {
    match step {
      :give(count) => (lyric.syllables, has_count) = (1 + Int(count) % 200, true)
      :retype(at, over, key) => {
        (before, old_count) = (copy line, copy lyric.syllables)
        from = Int(at) % (line.size + 1)
        line.remove_range(from, min(line.size, from + Int(over) % 3))
        if key is some(typed) { line.insert(from, typed) }
        lyric = reworded(lyric, line.map(typed => Text(typed.text)).join(""))
        if has_only_english(line) and not sung(line).is_empty() {
          has_count = true
          if not has_only_english(before) { expect lyric.syllables == count(lyric.words) }
        } else if sung(line) == sung(before)
            or (has_only_english(line) and has_only_english(before)) {
          expect lyric.syllables == old_count
        } else {
          has_count = false
        }
      }
    }

    expect adviser.settings(Shot { lyric }).size == if has_count { 4 } else { 0 }
  }
}

// So few that a session often comes back to one. Those with the same `sung` differ only in their
// spaces and punctuation, which can still change the guess.
table Line     | text: Str    | sung: Str  | guess: Int? {
  word         | "fire"       | "fire"     | 1
  exclaimed    | " fire!"     | "fire"     | 1
  split        | "fi-re"      | "fire"     | 2
  capital      | "Fire"       | "Fire"     | 1
  repeated     | "fire, fire" | "firefire" | 2
  stray_key    | "fire1"      | "fire1"    | none
  kana         | "ね"         | "ね"       | none
  kana_stopped | "ね。"       | "ね"       | none
  dots         | "…"          | ""         | none
  empty        | ""           | ""         | none
}

type SmallCount = Int where 1 <= it <= 3
type Move = write(Line) | give(SmallCount) | reload

test "whatever came before, a line has the count given for its words, or else the guess or none" (
  moves: List<Move>,
) {
  var line = Line.word
  var lyric = Lyric { words: "fire", syllables: 1, beats: 4, singer_pace: 7 }
  var hers: (Line, Int)? = none
  for move in moves {
    match move {
      :write(next) => (line, lyric) = (next, reworded(lyric, next.text))
      :give(count) => {
        hers = if line.guess == count { none } else { (line, count) }
        lyric.syllables = count
      }
      :reload =>
        lyric = json.decode<ShotList>(json.encode(list_of_one(Shot { lyric }))).shot(0).lyric
    }

    expected: Int? = match hers {
      some((counted, count)) => if counted.sung == line.sung { count } else { none }
      none => line.guess
    }

    expect lyric.words == line.text and lyric.syllables == expected
  }
}
