// Guesses a lyric's syllables from its English spelling. The person can correct the total.
import ./song { Lyric }

const vowels = ascii_set("aeiouy")

pub fn count(line: Str) -> Int {
  line.lower_ascii().replace("-", " ").words().list().sum(word => count_in_word(word))
}

// An edit of the line keeps any correction to its count, and a new line is guessed afresh.
pub fn reworded(lyric: Lyric, words: Str) -> Lyric {
  (before, after) = (count(lyric.words), count(words))
  if after == 0 { return Lyric { ..lyric, words } }

  correction = if before > 0 and is_edit_of(lyric.words, words) {
    lyric.syllables - before
  } else {
    0
  }

  Lyric { ..lyric, words, syllables: (after + correction).clamp(1, 200) }
}

// Whether at least half of the line is still there, at its start and its end.
fn is_edit_of(line: [u8], edited: [u8]) -> Bool {
  2 * (shared_start(line, edited) + shared_start(line.reversed(), edited.reversed())) >= line.size
}

fn shared_start(a: [u8], b: [u8]) -> Int {
  var size = 0
  while size < min(a.size, b.size) and a[size] == b[size] { size += 1 }
  size
}

fn count_in_word(word: Str) -> Int {
  letters = word.bytes.filter(byte => byte is 'a'..='z')

  // A number, or a word in another script, is at least one sound. Punctuation is none.
  if letters.is_empty() {
    return if word.bytes.any(byte => byte.is_digit() or byte > 127) { 1 } else { 0 }
  }

  var sounds = 0
  for at, letter in letters {
    starts_sound = at == 0 or not vowels.has(letters[at - 1]) or letters[at..] == "ing".bytes
    if vowels.has(letter) and starts_sound { sounds += 1 }
  }

  max(1, if ends_in_silent_e(letters) { sounds - 1 } else { sounds })
}

// The e is silent in "love", "loved" and "loves", but not in "little", "wanted" or "kisses".
fn ends_in_silent_e(letters: [u8]) -> Bool {
  (stem, voiced_after) = if letters.strip_suffix("ed") is some(stem) {
    (stem, "td")
  } else if letters.strip_suffix("es") is some(stem) {
    (stem, "cghsxz")
  } else {
    (letters.strip_suffix("e") else return false, "")
  }

  [.., before, last] = stem else return false
  has_own_l = last == 'l' and before != 'l' and not vowels.has(before)
  not (vowels.has(last) or voiced_after.has(last) or has_own_l)
}
