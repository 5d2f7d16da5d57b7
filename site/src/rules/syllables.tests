test "common lyrics are counted" {
  expect count("I keep falling through the light") == 7
  expect count("Twinkle, twinkle, little star") == 7
  expect count("She loved me, wanted kisses") == 7
  expect count("Crying, going home") == 5
}

test "a hyphen splits a word as it's sung" { expect count("fi-i-ire") == 3 }

test "punctuation isn't sung" { expect count("  ... ! ") == 0 }

test "any text can be counted" (line: Text) { expect 0 <= count(line) <= line.size }
