// Guesses a lyric's syllables from its English spelling. The person can correct the total.
import unicode
import ./song { Lyric }

const vowels = ascii_set("aeiouy")

pub fn count(line: Str) -> Int {
  unicode.split_where(line.lower_ascii().replace("...", " "), is_break).sum(count_in_word)
}

// Whether the line has words to guess at, and nothing else but spaces and punctuation.
pub fn can_guess(line: Str) -> Bool { is_plain(line) and count(line) > 0 }

// An edit of a plain line keeps any correction to its count, and a new one is guessed afresh. Any
// other line has no count but the one that's given for just those words.
pub fn reworded(lyric: Lyric, words: Str) -> Lyric {
  if not (is_plain(lyric.words) and is_plain(words)) {
    if sung_part(words) == sung_part(lyric.words) { return Lyric { ..lyric, words } }
    if not can_guess(words) { return Lyric { ..lyric, words, syllables: none } }
  }

  (before, after) = (count(lyric.words), count(words))
  if after == 0 { return Lyric { ..lyric, words } }

  correction = if can_guess(lyric.words)
      and is_edit_of(lyric.words, words)
      and lyric.syllables is some(given) {
    given - before
  } else {
    0
  }

  Lyric { ..lyric, words, syllables: (after + correction).clamp(1, 200) }
}

fn is_plain(line: Str) -> Bool { sung_part(line).all(c => c is 'a'..='z' | 'A'..='Z') }

// The line without its spaces and punctuation.
fn sung_part(line: Str) -> List<Char> {
  var sung = List<Char>()
  for c in line.chars {
    if not is_silent(c) { sung.push(c) }
  }

  sung
}

fn is_silent(c: Char) -> Bool {
  // Unicode calls these punctuation, but they're sung as words.
  if c is '#' | '%' | '&' | '@' | '＃' | '％' | '＆' | '＠' { return false }
  is_break(c) or c is '`' | '~' or unicode.category(c).label.starts_with("P")
}

// A dash or an ellipsis parts two words as a space does.
fn is_break(c: Char) -> Bool {
  c.is_space() or c == '…' or unicode.category(c) is :space_separator | :dash_punctuation
}

// Whether at least half of the line is still there, at its start and its end.
fn is_edit_of(line: [u8], edited: [u8]) -> Bool {
  2 * (shared_start(line, edited) + shared_start(line.reversed(), edited.reversed())) >= line.size
}

fn shared_start(a: [u8], b: [u8]) -> Int {
  var size = 0
  while size < min(a.size, b.size) and a[size] == b[size] { size += 1 }
  size
}

fn count_in_word(word: Str) -> Int {
  letters = word.bytes.filter(byte => byte is 'a'..='z')

  // A number, or a word in another script, is at least one sound. Punctuation is none.
  if letters.is_empty() { return min(1, sung_part(word).size) }

  var sounds = 0
  for at, letter in letters {
    starts_sound = at == 0 or not vowels.has(letters[at - 1]) or letters[at..] == "ing".bytes
    if vowels.has(letter) and starts_sound { sounds += 1 }
  }

  max(1, if ends_in_silent_e(letters) { sounds - 1 } else { sounds })
}

// The e is silent in "love", "loved" and "loves", but not in "little", "wanted" or "kisses".
fn ends_in_silent_e(letters: [u8]) -> Bool {
  (stem, voiced_after) = if letters.strip_suffix("ed") is some(stem) {
    (stem, "td")
  } else if letters.strip_suffix("es") is some(stem) {
    (stem, "cghsxz")
  } else {
    (letters.strip_suffix("e") else return false, "")
  }

  [.., before, last] = stem else return false
  has_own_l = last == 'l' and before != 'l' and not vowels.has(before)
  not (vowels.has(last) or voiced_after.has(last) or has_own_l)
}
