test "common lyrics are counted" {
  expect count("I keep falling through the light") == 7
  expect count("Twinkle, twinkle, little star") == 7
  expect count("She loved me, wanted kisses") == 7
  expect count("Crying, going home") == 5
}

test "a hyphen splits a word as it's sung" { expect count("fi-i-ire") == 3 }

test "punctuation isn't sung" { expect count("  ... ! ") == 0 }

test "any text can be counted" (line: Text) { expect 0 <= count(line) <= line.size }

// The first line is guessed at 7.
fn count_after(corrected: Int, lines: [Str]) -> Int {
  var lyric = Lyric {
    words: "Twinkle twinkle little star",
    syllables: corrected,
    beats: 4,
    singer_pace: 7,
  }

  for line in lines { lyric = reworded(lyric, line) }
  lyric.syllables
}

test "an edit at either end or in the middle keeps the correction" {
  expect count_after(9, ["Oh twinkle little star"]) == 8
  expect count_after(9, ["Twinkle twinkle shining little star"]) == 11
  expect count_after(5, ["Twinkle twinkle little"]) == 4
}

test "a new line is guessed afresh, whether it's pasted or typed" {
  expect count_after(9, ["The sky so far"]) == 4
  expect count_after(9, ["T", "Th", "The"]) == 1
  expect count_after(9, ["", "(", "(O", "(Oh no)"]) == 2
}

test "a line with nothing to sing leaves the count, and an edit keeps it within its limits" {
  expect count_after(9, ["..."]) == 9
  expect count_after(1, ["Twinkle twinkle little"]) == 1
  expect count_after(200, ["Twinkle twinkle little star oh"]) == 200
}
