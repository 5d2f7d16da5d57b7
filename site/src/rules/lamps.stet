// Lamps that pulse, and the shutter times that hide their pulses. A shutter that's open for a whole
// number of pulses catches the same light wherever in a pulse it opens.
import json { Json }
import ./divisors
import ./fraction { Fraction }

pub type Pulses = Int where 10 <= it <= 50_000, "Give from 10 to 50,000 pulses a second."

// A mains lamp brightens on both halves of each cycle, but cheap fairy lights use only one half.
pub table LampKind | label: Str              | usual_pulses: Pulses | is_adjustable: Bool {
  mains_50         | "Lamps on 50 Hz mains"  | 100                  | false
  mains_60         | "Lamps on 60 Hz mains"  | 120                  | false
  fairy_50         | "Fairy lights on 50 Hz" | 50                   | false
  fairy_60         | "Fairy lights on 60 Hz" | 60                   | false
  dimmed_led       | "Dimmed LEDs"           | 1000                 | true
  video_wall       | "Video wall"            | 3840                 | true
}

pub LampKind is Json

// The other claims take a lamp's pulses on trust, so this one ties them to the mains.
claim every kind: LampKind {
  match kind {
    :mains_50 => kind.usual_pulses == 2 * 50 and not kind.is_adjustable
    :mains_60 => kind.usual_pulses == 2 * 60 and not kind.is_adjustable
    :fairy_50 => kind.usual_pulses == 50 and not kind.is_adjustable
    :fairy_60 => kind.usual_pulses == 60 and not kind.is_adjustable
    :dimmed_led | :video_wall => kind.is_adjustable
  }
}

// `pulses` is how many times a second the lamp brightens.
pub data Lamp is Json { kind: LampKind, pulses: Pulses }
  where kind.is_adjustable or pulses == kind.usual_pulses

pub fn Lamp.new(kind: LampKind) -> Lamp { Lamp { kind, pulses: kind.usual_pulses } }

pub fn Lamp.label(self) -> Text {
  if @kind.is_adjustable { "{@kind.label} at {@pulses} Hz" } else { @kind.label }
}

pub fn Lamp.pulses_in(self, shutter: Fraction) -> Fraction {
  fraction.whole(@pulses).times(shutter)
}

pub fn are_steady(lamps: [Lamp], shutter: Fraction) -> Bool {
  claim result == spans_whole_pulses(lamps, shutter)

  lamps.all(lamp => (shutter.top * lamp.pulses) % shutter.bottom == 0)
}

// How many times a second all the lamps come back into step, or none if there are no lamps. The
// steady shutter times are just the multiples of one over this.
pub fn shared_beat(lamps: [Lamp]) -> fraction.Positive? {
  claim (result is none) == lamps.is_empty()
  claim if result is some(beat) {
    every shutter: Fraction {
      spans_whole_pulses(lamps, shutter) == is_whole_count(shutter, beat)
    }
  }

  var beat: Int = (try lamps.first()).pulses
  for lamp in lamps {
    prove every shutter: Fraction {
      is_whole_count(shutter, beat.gcd(lamp.pulses))
        == (is_whole_count(shutter, beat) and is_whole_count(shutter, lamp.pulses))
    } by {
      divisors.multiples_of_gcd(shutter.top, shutter.bottom, beat, lamp.pulses)
    }

    beat = beat.gcd(lamp.pulses)
  }

  beat
}

pub spec fn spans_whole_pulses(lamps: [Lamp], shutter: Fraction) -> Bool {
  every lamp in lamps { is_whole_count(shutter, lamp.pulses) }
}

// Whether something that happens so many times a second happens a whole number of times.
pub spec fn is_whole_count(seconds: Fraction, per_second: Int) -> Bool {
  (seconds.top * per_second) % seconds.bottom == 0
}
