// Finds the settings at which a shot is in slow motion, steady under its lamps and singable.
import ./camera { can_expose, can_shoot }
import ./fraction { Fraction, is_as_near, is_no_more }
import ./lamps { spans_whole_pulses }
import ./setting { Setting }
import ./shot { Shot }
import ./song { keeps_to_pace }

// Anything less than a tenth slower than life doesn't read as slow motion.
pub fn gives_slow_motion(shot: Shot, rate: Fraction) -> Bool {
  10 * rate.top * shot.final_rate.seconds >= 11 * shot.final_rate.frames * rate.bottom
}

// The camera's rates that give slow motion, slowest first.
pub fn slow_motion_rates(shot: Shot) -> List<Fraction> {
  claim every rate: Fraction {
    result.has(rate) == (can_shoot(shot.camera, rate) and is_slow_motion(shot, rate))
  }

  claim fraction.is_ascending(result)

  shot.camera.frame_rates().filter(rate => gives_slow_motion(shot, rate))
}

// A setting for each of those rates that has a steady shutter time, whether or not she can sing it.
pub fn steady_settings(shot: Shot) -> List<Setting> {
  claim every setting in result {
    is_steady(shot, setting) and has_nearest_shutter(shot, setting)
  }

  claim every rate: Fraction {
    every shutter: Fraction {
      if allows(shot, rate, shutter) {
        any setting in result { setting.rate == rate }
      }
    }
  }

  claim is_slowest_first(result)

  steady_among(shot, slow_motion_rates(shot))
}

// The first of those, without the work of finding the rest.
pub fn slowest_steady(shot: Shot) -> Setting? {
  claim if result is some(setting) { is_steady(shot, setting) }
  claim if result is none {
    every rate: Fraction {
      every shutter: Fraction { not allows(shot, rate, shutter) }
    }
  }

  rates = slow_motion_rates(shot)
  for at, rate in rates {
    invariant every done in rates[..at] {
      every shutter: Fraction { not allows(shot, done, shutter) }
    }

    if steady_setting_at(shot, rate) is some(setting) { return setting }
  }

  none
}

fn steady_among(shot: Shot, rates: [Fraction]) -> List<Setting> {
  proved require every rate in rates { can_shoot(shot.camera, rate) and is_slow_motion(shot, rate) }
  proved require fraction.is_ascending(rates)
  claim every setting in result {
    rates.has(setting.rate) and is_steady(shot, setting) and has_nearest_shutter(shot, setting)
  }

  claim every rate in rates {
    every shutter: Fraction {
      if allows(shot, rate, shutter) {
        any setting in result { setting.rate == rate }
      }
    }
  }

  claim is_slowest_first(result)

  var found = List<Setting>()
  for at, rate in rates {
    invariant every setting in found {
      every later in at..rates.size { not is_no_more(rates[later], setting.rate) }
    }

    // No rate so far that could be steady has been missed.
    invariant every done in rates[..at] {
      every shutter: Fraction {
        if allows(shot, done, shutter) {
          any setting in found { setting.rate == done }
        }
      }
    }

    if steady_setting_at(shot, rate) is some(setting) { found.push(setting) }
  }

  found
}

fn steady_setting_at(shot: Shot, rate: Fraction) -> Setting? {
  proved require can_shoot(shot.camera, rate) and is_slow_motion(shot, rate)
  claim if result is some(setting) {
    setting.rate == rate and is_steady(shot, setting) and has_nearest_shutter(shot, setting)
  }

  claim if result is none {
    every shutter: Fraction { not allows(shot, rate, shutter) }
  }

  shutter = try shot.camera.steady_shutter(shot.lamps, rate, shot.blur.shutter_at(rate))
  Setting(shot.final_rate.fps(), rate, shutter)
}

// Every setting that the page advises comes from this list.
pub fn settings(shot: Shot) -> List<Setting> {
  claim every setting in result {
    is_sound(shot, setting) and has_nearest_shutter(shot, setting)
  }

  // No rate that would work is left out.
  claim every rate: Fraction {
    every shutter: Fraction {
      if allows(shot, rate, shutter)
          and keeps_to_pace(shot.lyric, shot.song, rate.over(shot.final_rate.fps())) {
        any setting in result { setting.rate == rate }
      }
    }
  }

  claim is_slowest_first(result)

  // Finding a shutter is the slow part, so the rates that she can't sing go first.
  final_rate = shot.final_rate.fps()
  singable = slow_motion_rates(shot)
    .filter(rate => shot.lyric.is_singable_at(shot.song, rate.over(final_rate)))
  steady_among(shot, singable)
}

// The setting at the rate that the director picked, if that works, or else the nearest to the feel.
pub fn choose(shot: Shot) -> Setting? {
  claim if result is some(setting) { is_sound(shot, setting) }
  claim (result is none) == settings(shot).is_empty()
  claim if result is some(setting) {
    settings(shot).has(setting)
      and if any other in settings(shot) { other.rate == shot.picked_rate } {
        setting.rate == shot.picked_rate
      } else {
        every other in settings(shot) { is_as_near(setting.speed, other.speed, shot.feel.speed()) }
      }
  }

  // Of two that are equally near, the slower wins, which is easier to sing.
  claim if result is some(setting) and setting.rate != shot.picked_rate {
    every other in settings(shot) {
      if is_as_near(other.speed, setting.speed, shot.feel.speed()) {
        is_no_more(setting.rate, other.rate)
      }
    }
  }

  workable = settings(shot)
  if workable.first_where(setting => setting.rate == shot.picked_rate) is some(picked) {
    return picked
  }

  fraction.nearest(workable, shot.feel.speed(), setting => setting.speed)
}

// The same settings, with the nearest to the feel first.
pub fn nearest_first(shot: Shot) -> List<Setting> {
  claim every setting in result { is_sound(shot, setting) }
  claim is_permutation(result, settings(shot))

  var workable = settings(shot)
  wanted = shot.feel.speed()
  workable.sort_with((a, b) => a.speed.is_nearer_than(b.speed, wanted))
  workable
}

pub spec fn is_slow_motion(shot: Shot, rate: Fraction) -> Bool {
  rate.top * shot.final_rate.seconds * 100 >= shot.final_rate.frames * rate.bottom * 110
}

// Whether the camera and the lamps allow steady slow motion at this rate and shutter time.
pub spec fn allows(shot: Shot, rate: Fraction, shutter: Fraction) -> Bool {
  can_shoot(shot.camera, rate)
    and is_slow_motion(shot, rate)
    and can_expose(shot.camera, rate, shutter)
    and spans_whole_pulses(shot.lamps, shutter)
}

pub spec fn is_steady(shot: Shot, setting: Setting) -> Bool {
  setting.final_rate == shot.final_rate.fps()
    and setting.speed == setting.rate.over(setting.final_rate)
    and allows(shot, setting.rate, setting.shutter)
}

pub spec fn is_sound(shot: Shot, setting: Setting) -> Bool {
  is_steady(shot, setting) and keeps_to_pace(shot.lyric, shot.song, setting.speed)
}

// No steady shutter that the camera has at this rate is nearer to the wanted blur.
pub spec fn has_nearest_shutter(shot: Shot, setting: Setting) -> Bool {
  opaque

  any wanted: Fraction {
    wanted.equals(shot.blur.degrees * setting.rate.bottom, 360 * setting.rate.top)
      and every other: Fraction {
        if allows(shot, setting.rate, other) { is_as_near(setting.shutter, other, wanted) }
      }
  }
}

// No rate comes twice, either.
pub spec fn is_slowest_first(found: [Setting]) -> Bool {
  every later in 0..found.size {
    every earlier in 0..later { not is_no_more(found[later].rate, found[earlier].rate) }
  }
}
