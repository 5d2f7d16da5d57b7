// What a camera can be set to, and the steady shutter time that it has at a frame rate.
import json { Json }
import ./fraction { Fraction, is_as_near, is_no_more, whole }
import ./lamps { Lamp, is_whole_count, spans_whole_pulses }
import ./menus { FrameRate, ShutterAngle, ShutterTime }

pub type TopRate = Int where 24 <= it <= 1000, "Give a rate from 24 to 1,000."
pub type RateControl = listed | any_whole
pub type ShutterControl = times | angles | any_time

pub RateControl is Json
pub ShutterControl is Json

// The controls say which of the other fields count. The rest are kept, for switching back.
pub data Camera is Json {
  rate_control: RateControl = :listed,
  rates: List<FrameRate> = [:fps_24, :fps_25, :fps_30, :fps_50, :fps_60, :fps_100, :fps_120],
  top_rate: TopRate = 120,
  shutter_control: ShutterControl = :any_time,
  times: List<ShutterTime> = ShutterTime.all.filter(is_usual_time),
  angles: List<ShutterAngle> = [
    :degrees_45, :degrees_90, :degrees_144, :degrees_172_8, :degrees_180, :degrees_270,
    :degrees_360,
  ],
}

// A stills camera goes in thirds of a stop, which leaves out these cinema times.
fn is_usual_time(time: ShutterTime) -> Bool { time.per_second is not (48 | 96 | 120 | 240 | 480) }

// Each rate comes once, and the slowest is first.
pub fn Camera.frame_rates(self) -> List<Fraction> {
  claim every rate: Fraction { result.has(rate) == can_shoot(self, rate) }
  claim fraction.is_ascending(result)

  match @rate_control {
    :listed => {
      ticked = FrameRate.all.filter(rate => @rates.has(rate))
      prove every later in 0..ticked.size {
        every earlier in 0..later { not is_no_more(ticked[later].fps(), ticked[earlier].fps()) }
      } by {
        menus.rates_are_listed_slowest_first(ticked[earlier], ticked[later])
      }

      ticked.map(rate => rate.fps())
    }
    :any_whole => List.filled_by(@top_rate, i => whole(i + 1))
  }
}

// The steady time that's nearest to the wanted one, if the camera has any at this rate.
pub fn Camera.steady_shutter(self, lights: [Lamp], rate: Fraction, wanted: Fraction) -> Fraction? {
  claim if result is some(shutter) {
    can_expose(self, rate, shutter) and spans_whole_pulses(lights, shutter)
  }

  claim if result is some(shutter) and is_within_frame(wanted, rate) {
    every other: Fraction {
      if can_expose(self, rate, other) and spans_whole_pulses(lights, other) {
        is_as_near(shutter, other, wanted)
      }
    }
  }

  // The shorter of two on a menu that tie wins, so the order in which they were ticked can't
  // matter.
  claim if result is some(shutter) and @shutter_control != :any_time {
    every other: Fraction {
      if can_expose(self, rate, other)
          and spans_whole_pulses(lights, other)
          and is_as_near(other, shutter, wanted) {
        is_no_more(shutter, other)
      }
    }
  }

  claim if result is none {
    every shutter: Fraction {
      not (can_expose(self, rate, shutter) and spans_whole_pulses(lights, shutter))
    }
  }

  choices = match @shutter_control {
    :times => @times.map(time => time.seconds())
    :angles => @angles.map(angle => angle.seconds_at(rate))
    :any_time => free_choices(lights, rate, wanted)
  }

  steady = choices.filter(time => fits_in_frame(time, rate) and lamps.are_steady(lights, time))
  best = try fraction.smallest_of_nearest(steady, wanted)
  prove every other: Fraction {
    every choice in steady {
      if is_as_near(choice, other, wanted) { is_as_near(best, other, wanted) }
    }
  }

  best
}

// A shutter that takes any time has endless choices, of which a few will do. The first is steady
// and fits in the frame if any does, and the rest are the steady times around the wanted one.
fn free_choices(lights: [Lamp], rate: Fraction, wanted: Fraction) -> List<Fraction> {
  claim every shutter: Fraction {
    if spans_whole_pulses(lights, shutter) and is_within_frame(shutter, rate) {
      spans_whole_pulses(lights, result[0]) and is_within_frame(result[0], rate)
    }
  }

  claim every shutter: Fraction {
    if spans_whole_pulses(lights, shutter)
        and is_within_frame(shutter, rate)
        and is_within_frame(wanted, rate) {
      any choice in result {
        spans_whole_pulses(lights, choice)
          and is_within_frame(choice, rate)
          and is_as_near(choice, shutter, wanted)
      }
    }
  }

  beat = lamps.shared_beat(lights) else return [Fraction(rate.bottom, rate.top), wanted]
  prove every shutter: Fraction {
    if is_whole_count(shutter, beat) and is_within_frame(shutter, rate) {
      rate.top <= beat * rate.bottom
    }
  } by {
    frame_holds_a_beat(shutter, rate, beat)
  }

  below = max(1, wanted.top * beat / wanted.bottom)
  (shorter, longer) = (Fraction(below, beat), Fraction(below + 1, beat))
  prove below == 1 or below * wanted.bottom <= wanted.top * beat
  prove wanted.top * beat <= (below + 1) * wanted.bottom
  prove every shutter: Fraction {
    if is_whole_count(shutter, beat)
        and is_within_frame(shutter, rate)
        and is_within_frame(wanted, rate) {
      (is_within_frame(shorter, rate) and is_as_near(shorter, shutter, wanted))
        or (is_within_frame(longer, rate) and is_as_near(longer, shutter, wanted))
    }
  } by {
    a_neighbor_is_nearest(shutter, rate, wanted, beat, below, shorter, longer)
  }

  [Fraction(1, beat), shorter, longer]
}

fn fits_in_frame(shutter: Fraction, rate: Fraction) -> Bool {
  shutter.top * rate.top <= shutter.bottom * rate.bottom
}

pub spec fn can_shoot(camera: Camera, rate: Fraction) -> Bool {
  match camera.rate_control {
    :listed => any listed in camera.rates { listed.fps() == rate }
    :any_whole => rate.bottom == 1 and rate.top <= camera.top_rate
  }
}

pub spec fn can_expose(camera: Camera, rate: Fraction, shutter: Fraction) -> Bool {
  is_offered = match camera.shutter_control {
    :times => any time in camera.times { time.seconds() == shutter }
    :angles => any angle in camera.angles { angle.seconds_at(rate) == shutter }
    :any_time => true
  }

  is_offered and is_within_frame(shutter, rate)
}

// No shutter stays open for longer than a frame.
pub spec fn is_within_frame(shutter: Fraction, rate: Fraction) -> Bool {
  shutter.top * rate.top <= shutter.bottom * rate.bottom
}

// A steady shutter lasts at least one beat of the lamps, so no camera can outrun that beat.
pub proof fn frame_holds_a_beat(shutter: Fraction, rate: Fraction, beat: Int) {
  require beat > 0, is_whole_count(shutter, beat), is_within_frame(shutter, rate)
  claim rate.top <= beat * rate.bottom

  // The shutter spans a whole number of beats, which can't be none.
  prove shutter.bottom <= shutter.top * beat
  prove shutter.top * rate.top <= shutter.top * (beat * rate.bottom)
}

// `shorter` and `longer` are the steady times on either side of the wanted one, so one of them lies
// between it and any other steady time.
proof fn a_neighbor_is_nearest(
  shutter: Fraction,
  rate: Fraction,
  wanted: Fraction,
  beat: Int,
  below: Int,
  shorter: Fraction,
  longer: Fraction,
) {
  require beat > 0, below > 0, shorter.equals(below, beat), longer.equals(below + 1, beat)
  require below == 1 or below * wanted.bottom <= wanted.top * beat
  require wanted.top * beat <= (below + 1) * wanted.bottom
  require is_whole_count(shutter, beat),
    is_within_frame(shutter, rate),
    is_within_frame(wanted, rate)
  claim (is_within_frame(shorter, rate) and is_as_near(shorter, shutter, wanted))
    or (is_within_frame(longer, rate) and is_as_near(longer, shutter, wanted))

  beats = shutter.top * beat / shutter.bottom
  if beats > below {
    fraction.between_is_nearer(longer, shutter, wanted)
  } else {
    fraction.reducing_keeps_order(shutter, beats, beat, shorter, below, beat)
    fraction.between_is_nearer(shorter, shutter, wanted)
  }
}
