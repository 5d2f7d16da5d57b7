// How someone reads a figure, for the claims about what's written. None of this is built into the
// page, and it shares nothing with the code that writes the figures.
import ./fraction { Fraction }

// Decimals are read in ten-thousandths, so this is what "1" comes to.
pub const one = 10_000

pub type Places = Int where 0 <= it <= 4

pub spec data Ratio { top: Int, bottom: Int }

// Reads "25/12" or "2".
pub spec fn read_fraction(text: [u8]) -> Ratio? {
  (top, bottom) = text.cut('/')
  Ratio {
    top: try top.parse_digits(10),
    bottom: if bottom is some(digits) { try digits.parse_digits(10) } else { 1 },
  }
}

// Reads "172.8" or "180".
pub spec fn read_decimal(text: [u8]) -> Int? {
  (before, after) = text.cut('.')
  ones = try before.parse_digits(10)
  digits = after else return ones * one
  if digits.size > 4 { return none }
  ones * one + (try digits.parse_digits(10)) * last_place(digits.size)
}

// What a 1 in the last of so many places comes to.
pub spec fn last_place(places: Int) -> Int {
  match places {
    0 => one
    1 => 1000
    2 => 100
    3 => 10
    else => 1
  }
}

pub spec fn is_exact(text: [u8], value: Fraction) -> Bool {
  read_fraction(text) == Ratio { top: value.top, bottom: value.bottom }
}

// Whether the text is the nearest decimal of so many places. A half goes up.
pub spec fn is_rounded(text: [u8], value: Fraction, places: Int) -> Bool {
  read_decimal(text) is some(shown) and is_nearest(shown, value, places)
}

pub spec fn is_nearest(shown: Int, value: Fraction, places: Int) -> Bool {
  step = last_place(places)
  shown % step == 0
    and (2 * shown - step) * value.bottom <= 2 * one * value.top < (2 * shown + step) * value.bottom
}

pub spec fn is_rounded_up(text: [u8], value: Fraction, places: Int) -> Bool {
  step = last_place(places)
  read_decimal(text) is some(shown)
    and shown % step == 0
    and (shown - step) * value.bottom < one * value.top <= shown * value.bottom
}

pub spec fn is_rounded_down(text: [u8], value: Fraction, places: Int) -> Bool {
  step = last_place(places)
  read_decimal(text) is some(shown)
    and shown % step == 0
    and shown * value.bottom <= one * value.top < (shown + step) * value.bottom
}

// Whether the text is exactly the value, or else is "≈" and the nearest decimal.
pub spec fn is_marked(text: [u8], value: Fraction, places: Int) -> Bool {
  if 10.power(places) % value.bottom == 0 {
    read_decimal(text) is some(shown) and shown * value.bottom == one * value.top
  } else {
    text.strip_prefix("≈") is some(rest) and is_rounded(rest, value, places)
  }
}

// A fraction that fits in so many places is its own nearest decimal.
pub proof fn rounding_loses_nothing(value: Fraction, places: Places, units: Int) {
  require is_nearest(units * last_place(places), value, places)
  claim if 10.power(places) % value.bottom == 0 {
    units * last_place(places) * value.bottom == one * value.top
  }

  scale = 10.power(places)
  if scale % value.bottom != 0 { return }
  exact = value.top * (scale / value.bottom)
  prove scale * last_place(places) == one by { cases places }
  prove exact * value.bottom == value.top * scale
  prove (2 * units - 1) * value.bottom
      <= 2 * scale * value.top
      < (2 * units + 1) * value.bottom by {
    cases places
  }

  prove units == exact
}
