// Guesses a lyric's syllables from its English spelling.
import unicode

pub type Syllables = Int where 1 <= it <= 200, "Give from 1 to 200 syllables."

const vowels = ascii_set("aeiouy")

pub fn count(line: Str) -> Int {
  unicode.split_where(line.lower_ascii().replace("...", " "), is_break).sum(count_in_word)
}

// There's a guess only for a line of plain words, with nothing else but spaces and punctuation.
pub fn guess(line: Str) -> Syllables? {
  if is_plain(line) { Syllables.of(count(line)) } else { none }
}

// Spaces and punctuation count for nothing.
pub fn are_same_words(a: Str, b: Str) -> Bool { sung_part(a) == sung_part(b) }

fn is_plain(line: Str) -> Bool { sung_part(line).all(c => c is 'a'..='z' | 'A'..='Z') }

// The line without its spaces and punctuation.
fn sung_part(line: Str) -> List<Char> {
  var sung = List<Char>()
  for c in line.chars {
    if not is_silent(c) { sung.push(c) }
  }

  sung
}

fn is_silent(c: Char) -> Bool {
  // Unicode calls these punctuation, but they're sung as words.
  if c is '#' | '%' | '&' | '@' | '＃' | '％' | '＆' | '＠' { return false }
  is_break(c) or c is '`' | '~' or unicode.category(c).label.starts_with("P")
}

// A dash or an ellipsis parts two words as a space does.
fn is_break(c: Char) -> Bool {
  c.is_space() or c == '…' or unicode.category(c) is :space_separator | :dash_punctuation
}

fn count_in_word(word: Str) -> Int {
  letters = word.bytes.filter(byte => byte is 'a'..='z')

  // A number, or a word in another script, is at least one sound. Punctuation is none.
  if letters.is_empty() { return min(1, sung_part(word).size) }

  var sounds = 0
  for at, letter in letters {
    starts_sound = at == 0 or not vowels.has(letters[at - 1]) or letters[at..] == "ing".bytes
    if vowels.has(letter) and starts_sound { sounds += 1 }
  }

  max(1, if ends_in_silent_e(letters) { sounds - 1 } else { sounds })
}

// The e is silent in "love", "loved" and "loves", but not in "little", "wanted" or "kisses".
fn ends_in_silent_e(letters: [u8]) -> Bool {
  (stem, voiced_after) = if letters.strip_suffix("ed") is some(stem) {
    (stem, "td")
  } else if letters.strip_suffix("es") is some(stem) {
    (stem, "cghsxz")
  } else {
    (letters.strip_suffix("e") else return false, "")
  }

  [.., before, last] = stem else return false
  has_own_l = last == 'l' and before != 'l' and not vowels.has(before)
  not (vowels.has(last) or voiced_after.has(last) or has_own_l)
}
