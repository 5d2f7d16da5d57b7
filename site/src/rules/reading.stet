// How someone reads a figure, for the claims about what's written. None of this is built into the
// page, and it shares nothing with the code that writes the figures.
import ./fraction { Fraction, Places }

// Decimals are read in ten-thousandths, so this is what "1" comes to.
pub const one = 10_000

pub spec data Ratio { top: Int, bottom: Int }

// Reads "25/12" or "2".
pub spec fn read_fraction(text: [u8]) -> Ratio? {
  (top, bottom) = text.cut('/')
  Ratio {
    top: try top.parse_digits(10),
    bottom: if bottom is some(digits) { try digits.parse_digits(10) } else { 1 },
  }
}

// Reads "172.8" or "180".
pub spec fn read_decimal(text: [u8]) -> Int? {
  (before, after) = text.cut('.')
  ones = try before.parse_digits(10)
  digits = after else return ones * one
  if digits.size > 4 { return none }
  ones * one + (try digits.parse_digits(10)) * last_place(digits.size)
}

// Reads "13.7 s", "2 min 25.1 s" or "under 0.1 s", as seconds.
pub spec fn read_duration(text: [u8]) -> Int? {
  if text == "under 0.1 s".bytes { return 0 }
  (first, rest) = between(text, "", " s").cut(' ')
  after = rest else return read_decimal(first)
  seconds = try read_decimal(between(after, "min ", ""))
  if seconds >= 60 * one { return none }
  (try first.parse_digits(10)) * 60 * one + seconds
}

// Reads "1:09.071", as milliseconds.
pub spec fn read_clock(text: [u8]) -> Int? {
  (minutes, some(rest)) = text.cut(':') else return none
  (seconds, some(thousandths)) = rest.cut('.') else return none
  if seconds.size != 2 or thousandths.size != 3 { return none }
  within_minute = (try seconds.parse_digits(10)) * 1000 + (try thousandths.parse_digits(10))
  if within_minute >= 60_000 { return none }
  (try minutes.parse_digits(10)) * 60_000 + within_minute
}

// What stands between two known wordings. If either is missing, that's nothing, which no reader
// takes.
pub spec fn between(text: [u8], before: [u8], after: [u8]) -> [u8] {
  opaque

  if text.size < before.size + after.size
      or not text.starts_with(before)
      or not text.ends_with(after) {
    return []
  }

  text[before.size..text.size - after.size]
}

proof fn finds_the_middle(before: [u8], middle: [u8], after: [u8]) {
  claim between(before + middle + after, before, after) == middle
}

// What a 1 in the last of so many places comes to.
pub spec fn last_place(places: Int) -> Int {
  match places {
    0 => one
    1 => 1000
    2 => 100
    3 => 10
    else => 1
  }
}

pub spec fn is_exact(text: [u8], value: Fraction) -> Bool {
  read_fraction(text) == Ratio { top: value.top, bottom: value.bottom }
}

// Whether the text is the nearest decimal of so many places. A half goes up.
pub spec fn is_rounded(text: [u8], value: Fraction, places: Int) -> Bool {
  read_decimal(text) is some(shown) and is_nearest(shown, value, places)
}

pub spec fn is_nearest(shown: Int, value: Fraction, places: Int) -> Bool {
  step = last_place(places)
  shown % step == 0
    and (2 * shown - step) * value.bottom <= 2 * one * value.top < (2 * shown + step) * value.bottom
}

pub spec fn is_rounded_up(text: [u8], value: Fraction, places: Int) -> Bool {
  step = last_place(places)
  read_decimal(text) is some(shown)
    and shown % step == 0
    and (shown - step) * value.bottom < one * value.top <= shown * value.bottom
}

pub spec fn is_rounded_down(text: [u8], value: Fraction, places: Int) -> Bool {
  step = last_place(places)
  read_decimal(text) is some(shown)
    and shown % step == 0
    and shown * value.bottom <= one * value.top < (shown + step) * value.bottom
}

// Whether the text is exactly the value, or else is "≈" and the nearest decimal.
pub spec fn is_marked(text: [u8], value: Fraction, places: Int) -> Bool {
  if (10.power(places) * value.top) % value.bottom == 0 {
    read_decimal(text) is some(shown) and shown * value.bottom == one * value.top
  } else {
    text.strip_prefix("≈") is some(rest) and is_rounded(rest, value, places)
  }
}

// A fraction that fits in so many places is its own nearest decimal.
pub proof fn rounding_loses_nothing(value: Fraction, places: Places, units: Int) {
  require is_nearest(units * last_place(places), value, places)
  claim if 10.power(places) % value.bottom == 0 {
    units * last_place(places) * value.bottom == one * value.top
  }

  scale = 10.power(places)
  if scale % value.bottom != 0 { return }
  exact = value.top * (scale / value.bottom)
  prove exact * value.bottom == value.top * scale
  prove units == exact
}

pub proof fn reads_minutes_and_seconds(minutes: Int, seconds: Int, tenths: Int) {
  require 0 <= minutes <= Int.max_value(), 0 <= seconds < 60, 0 <= tenths < 10
  claim read_duration("{minutes} min {seconds}.{tenths} s")
    == ((minutes * 60 + seconds) * 10 + tenths) * 1000

  rest = "{seconds}.{tenths}"
  finds_the_middle("min ", rest, "")
  prove read_decimal(rest) == (seconds * 10 + tenths) * 1000
  prove "{minutes} min {rest}".bytes.cut(' ') == ("{minutes}".bytes, some("min {rest}".bytes))
}
