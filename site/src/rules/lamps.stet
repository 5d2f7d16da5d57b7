// Lamps that pulse, and the shutter times that hide their pulses. A shutter that's open for a whole
// number of pulses catches the same light wherever in a pulse it opens.
import json { Json }
import ./divisors
import ./fraction { Fraction }

pub type Pulses = Int where 10 <= it <= 50_000, "Give from 10 to 50,000 pulses a second."

// A mains lamp brightens on both halves of each cycle, but cheap fairy lights use only one half.
pub table LampKind | label: Str              | usual_pulses: Pulses | is_adjustable: Bool {
  mains_50         | "Lamps on 50 Hz mains"  | 100                  | false
  mains_60         | "Lamps on 60 Hz mains"  | 120                  | false
  fairy_50         | "Fairy lights on 50 Hz" | 50                   | false
  fairy_60         | "Fairy lights on 60 Hz" | 60                   | false
  dimmed_led       | "Dimmed LEDs"           | 1000                 | true
  video_wall       | "Video wall"            | 3840                 | true
}

pub LampKind is Json

// The other claims take a lamp's pulses on trust, so this one ties them to the mains.
claim every kind: LampKind {
  match kind {
    :mains_50 => kind.usual_pulses == 2 * 50 and not kind.is_adjustable
    :mains_60 => kind.usual_pulses == 2 * 60 and not kind.is_adjustable
    :fairy_50 => kind.usual_pulses == 50 and not kind.is_adjustable
    :fairy_60 => kind.usual_pulses == 60 and not kind.is_adjustable
    :dimmed_led | :video_wall => kind.is_adjustable
  }
}

// `pulses` is how many times a second the lamp brightens.
pub data Lamp is Json { kind: LampKind, pulses: Pulses }
  where kind.is_adjustable or pulses == kind.usual_pulses

pub fn Lamp.new(kind: LampKind) -> Lamp { Lamp { kind, pulses: kind.usual_pulses } }

pub fn Lamp.label(self) -> Text {
  if @kind.is_adjustable { "{@kind.label} at {@pulses} Hz" } else { @kind.label }
}

pub fn Lamp.pulses_in(self, shutter: Fraction) -> Fraction {
  fraction.whole(@pulses).times(shutter)
}

pub fn are_steady(lamps: [Lamp], shutter: Fraction) -> Bool {
  claim result == spans_whole_pulses(lamps, shutter)

  lamps.all(lamp => (shutter.top * lamp.pulses) % shutter.bottom == 0)
}

// How many times a second all the lamps come back into step, or none if there are no lamps. The
// steady shutter times are just the multiples of one over this.
pub fn shared_beat(lamps: [Lamp]) -> fraction.Positive? {
  claim (result is none) == lamps.is_empty()
  claim if result is some(beat) {
    every shutter: Fraction {
      spans_whole_pulses(lamps, shutter) == is_whole_count(shutter, beat)
    }
  }

  var beat: Int = (try lamps.first()).pulses
  for lamp in lamps {
    prove every shutter: Fraction {
      is_whole_count(shutter, beat.gcd(lamp.pulses))
        == (is_whole_count(shutter, beat) and is_whole_count(shutter, lamp.pulses))
    } by {
      divisors.multiples_of_gcd(shutter.top, shutter.bottom, beat, lamp.pulses)
    }

    beat = beat.gcd(lamp.pulses)
  }

  beat
}

// The lamps that aren't at these places in the list.
pub fn all_but(lamps: [Lamp], places: [Int]) -> List<Lamp> {
  claim result == range_list(0, lamps.size).filter(at => not places.has(at)).map(at => lamps[at])
  claim result.size == count_left(lamps, places)
  claim every shutter: Fraction {
    spans_whole_pulses(result, shutter) == are_steady_but(lamps, places, shutter)
  }

  places_of(lamps).filter(at => not places.has(at)).map(at => lamps[at])
}

pub fn places_of(lamps: [Lamp]) -> List<Int> {
  claim result == range_list(0, lamps.size)

  List.filled_by(lamps.size, at => at)
}

// The places of the lamps that flicker at some shutter time, with each such set once. There are
// few of them, since a lamp is steady just when the bottom of the time divides its pulses.
pub fn sets_that_flicker(lamps: [Lamp]) -> List<List<Int>> {
  claim every set in result { count_left(lamps, set) == lamps.size - set.size }
  claim every shutter: Fraction {
    any set in result { set == flickering(lamps, shutter.bottom) }
  }

  bottoms = lamps.flat_map(lamp => divisors_of(lamp.pulses))
  sets = bottoms.map(bottom => places_out_of_step(lamps, bottom)) + [places_of(lamps)]
  prove every shutter: Fraction {
    any set in sets { set == flickering(lamps, shutter.bottom) }
  } by {
    if bottoms.has(shutter.bottom) {
      prove any set in sets { set == flickering(lamps, shutter.bottom) }
    } else {
      prove every lamp in lamps { lamp.pulses % shutter.bottom != 0 }
      prove sets[bottoms.size] == flickering(lamps, shutter.bottom)
    }
  }

  Set.of(sets).keys()
}

fn places_out_of_step(lamps: [Lamp], bottom: fraction.Positive) -> List<Int> {
  claim result == flickering(lamps, bottom)
  claim count_left(lamps, result) == lamps.size - result.size

  places_of(lamps).filter(at => lamps[at].pulses % bottom != 0)
}

fn divisors_of(pulses: Pulses) -> List<fraction.Positive> {
  claim every divisor: fraction.Positive {
    if pulses % divisor == 0 { result.has(divisor) }
  }

  var found = List<fraction.Positive>(), small = 1
  while small * small <= pulses {
    invariant every divisor: fraction.Positive {
      if pulses % divisor == 0 and min(divisor, pulses / divisor) < small { found.has(divisor) }
    }

    if pulses % small == 0 { found.extend([small, pulses / small]) }
    small += 1
  }

  found
}

pub spec fn spans_whole_pulses(lamps: [Lamp], shutter: Fraction) -> Bool {
  every lamp in lamps { is_whole_count(shutter, lamp.pulses) }
}

pub spec fn are_steady_but(lamps: [Lamp], places: [Int], shutter: Fraction) -> Bool {
  every at in 0..lamps.size { places.has(at) or is_whole_count(shutter, lamps[at].pulses) }
}

pub spec fn count_left(lamps: [Lamp], places: [Int]) -> Int {
  range_list(0, lamps.size).count(at => not places.has(at))
}

pub spec fn is_same_or_fewer(lamps: [Lamp], these: [Int], those: [Int]) -> Bool {
  count_left(lamps, these) > count_left(lamps, those)
    or (count_left(lamps, these) == count_left(lamps, those)
      and every at in 0..lamps.size { these.has(at) == those.has(at) })
}

pub spec fn flickering(lamps: [Lamp], bottom: fraction.Positive) -> [Int] {
  range_list(0, lamps.size).filter(at => lamps[at].pulses % bottom != 0)
}

// Replacing just the lamps that flicker makes a time steady, and no fewer would.
pub proof fn only_those_that_flicker_must_go(lamps: [Lamp], places: [Int], shutter: Fraction) {
  require are_steady_but(lamps, places, shutter)
  claim are_steady_but(lamps, flickering(lamps, shutter.bottom), shutter)
  claim is_same_or_fewer(lamps, flickering(lamps, shutter.bottom), places)

  prove every lamp in lamps {
    is_whole_count(shutter, lamp.pulses) == (lamp.pulses % shutter.bottom == 0)
  } by {
    divisors.multiples_of_gcd(lamp.pulses, shutter.bottom, shutter.top, shutter.bottom)
  }
}

// Whether something that happens so many times a second happens a whole number of times.
pub spec fn is_whole_count(seconds: Fraction, per_second: Int) -> Bool {
  (seconds.top * per_second) % seconds.bottom == 0
}
