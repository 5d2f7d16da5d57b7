// Says what must change when a shot has no setting, and what holds it back from the wanted feel.
import ./adviser { allows, is_slow_motion }
import ./camera { can_shoot, is_within_frame }
import ./fraction { Fraction, larger_of, smaller_of, whole }
import ./lamps { is_whole_count, spans_whole_pulses }
import ./shot { Shot }
import ./song { keeps_to_pace }

// A shot has the first of these that applies, so each is nearer to a setting than the one before.
pub type Obstacle =
  | lamps        // No camera could shoot steady slow motion under them.
  | frame_rates  // Some camera could, but not at any of this one's rates.
  | shutter      // One of its rates would do, but its shutter has no steady time there.
  | uncounted    // There are steady settings, but the line's syllables aren't known.
  | singer       // There are steady settings, and they're all too fast to sing.

pub fn find(shot: Shot) -> Obstacle? {
  claim (result is none) == not adviser.settings(shot).is_empty()
  claim (result == :lamps) == every rate: Fraction { not could_be_steady(shot, rate) }
  claim if result == :frame_rates {
    every rate: Fraction {
      not (can_shoot(shot.camera, rate) and could_be_steady(shot, rate))
    }
  }

  claim if result == :frame_rates { has_modest_rate(shot) }
  claim if result == :shutter {
    any rate: Fraction { can_shoot(shot.camera, rate) and could_be_steady(shot, rate) }
  }

  // The lamps or the camera are blamed just when they allow no steady shutter time.
  claim (result is some(:lamps | :frame_rates | :shutter)) == every rate: Fraction {
    every shutter: Fraction { not allows(shot, rate, shutter) }
  }

  // What can't be at fault is never blamed.
  claim result != if shot.lyric.line.is_counted() { Obstacle.uncounted } else { :singer }
  claim if shot.lamps.is_empty() { result != :lamps }
  claim if shot.camera.shutter_control == :any_time { result != :shutter }

  // This is much the quickest to find out.
  if not lamps_allow_slow_motion(shot) {
    prove every setting in adviser.settings(shot) { could_be_steady(shot, setting.rate) }
    return :lamps
  }

  if adviser.settings(shot).first() is some(setting) {
    // This setting shows that nothing is at fault.
    prove allows(shot, setting.rate, setting.shutter) and could_be_steady(shot, setting.rate)
    return none
  }

  if adviser.slowest_steady(shot) is some(setting) {
    // This setting shows that neither the lamps nor the camera is at fault.
    prove allows(shot, setting.rate, setting.shutter) and could_be_steady(shot, setting.rate)
    return if shot.lyric.line.is_counted() { :singer } else { :uncounted }
  }

  if adviser.slow_motion_rates(shot).any(rate => leave_time_for(shot, rate)) {
    :shutter
  } else {
    :frame_rates
  }
}

// The best that any camera could do is to shoot one frame in each beat of the lamps.
fn lamps_allow_slow_motion(shot: Shot) -> Bool {
  claim result == any rate: Fraction { could_be_steady(shot, rate) }
  claim result == has_modest_rate(shot)
  claim if shot.lamps.is_empty() { result }

  beat = lamps.shared_beat(shot.lamps) else {
    prove leave_time_for(shot, whole(120)) and could_be_steady(shot, whole(120))
    return true
  }

  prove every rate: Fraction {
    if could_be_steady(shot, rate) { is_slow_motion(shot, whole(beat)) }
  } by {
    prove leave_time_for(shot, rate) and rate.top <= beat * rate.bottom
  }

  spec modest = whole(min(beat, 120))
  prove leave_time_for(shot, modest) and has_steady_time(shot, modest)
  prove if is_slow_motion(shot, whole(beat)) { could_be_steady(shot, modest) }
  adviser.gives_slow_motion(shot, whole(beat))
}

// Whether a frame at this rate is long enough for the lamps to come back into step.
fn leave_time_for(shot: Shot, rate: Fraction) -> Bool {
  claim result == has_steady_time(shot, rate)

  beat = lamps.shared_beat(shot.lamps) else {
    prove is_within_frame(Fraction(rate.bottom, rate.top), rate)
    return true
  }

  prove every shutter: Fraction {
    if is_whole_count(shutter, beat) and is_within_frame(shutter, rate) {
      rate.top <= beat * rate.bottom
    }
  } by {
    camera.frame_holds_a_beat(shutter, rate, beat)
  }

  prove is_whole_count(Fraction(1, beat), beat)
  rate.is_at_most(whole(beat))
}

// Whether this rate would give steady slow motion with a shutter that took any time.
pub spec fn could_be_steady(shot: Shot, rate: Fraction) -> Bool {
  is_slow_motion(shot, rate) and has_steady_time(shot, rate)
}

// Whether some whole rate up to 120 could be steady.
pub spec fn has_modest_rate(shot: Shot) -> Bool {
  any rate: Fraction {
    rate.bottom == 1 and rate.top <= 120 and could_be_steady(shot, rate)
  }
}

pub spec fn has_steady_time(shot: Shot, rate: Fraction) -> Bool {
  any shutter: Fraction {
    is_within_frame(shutter, rate) and spans_whole_pulses(shot.lamps, shutter)
  }
}

pub type Limit = singer | lamps | camera

// Why the nearest speed that works is more than a tenth away from the feel, if it is.
pub fn limits(shot: Shot, nearest_speed: Fraction) -> List<Limit> {
  claim result.is_empty()
    == (10 * larger_of(nearest_speed, shot.feel.speed())
      <= 11 * smaller_of(nearest_speed, shot.feel.speed()))
  claim if not result.is_empty() {
    result.has(:singer) != keeps_to_pace(shot.lyric, shot.song, shot.feel.speed())
      and result.has(:lamps) != has_steady_time(shot, shot.wanted_rate())
      and result.has(:camera) == not (result.has(:singer) or result.has(:lamps))
  }

  wanted = shot.feel.speed()
  if nearest_speed.is_within(Fraction(11, 10), wanted) { return [] }

  var found = List<Limit>()
  if not shot.lyric.is_singable_at(shot.song, wanted) { found.push(:singer) }
  if not leave_time_for(shot, shot.wanted_rate()) { found.push(:lamps) }
  if found.is_empty() { found.push(:camera) }
  found
}
