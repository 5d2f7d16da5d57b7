test "common lyrics are counted" {
  expect count("I keep falling through the light") == 7
  expect count("Twinkle, twinkle, little star") == 7
  expect count("She loved me, wanted kisses") == 7
  expect count("Crying, going home") == 5
}

test "a hyphen splits a word as it's sung" { expect count("fi-i-ire") == 3 }

test "a dash or an ellipsis splits words too" {
  expect count("go{each("—", "–", "…", "...", "\u{a0}")}on") == 2
}

test "punctuation isn't sung" { expect count(each("  ... ! ", "“ … ” — ‘ ’")) == 0 }

test guess {
  "“I’m falling” — (through) the light…?!" => 6
  "Party like it's 1999"                   => none
  "dime que me quiere de verdad mañana"    => none
  "You & me"                               => none
  "…"                                      => none
}

test "any text can be counted" (line: Text) { expect 0 <= count(line) <= line.size }
