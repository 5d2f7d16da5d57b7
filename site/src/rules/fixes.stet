// Changes to the lamps or the camera that get a shot past its obstacle.
import ./adviser { is_slow_motion }
import ./camera { Camera, TopRate, can_expose, can_shoot, is_within_frame }
import ./fraction { Fraction }
import ./lamps { are_steady_but, count_left, is_same_or_fewer }
import ./obstacles { Obstacle, could_be_steady }
import ./shot { Shot }
import ./song { keeps_to_pace }

// `at` has the lamps' places in the list.
pub type Fix = replace_lamps(at: List<Int>) | free_shutter | free_rates | free_camera

// A change is offered only if no smaller change of the lamps, or of the camera, is enough.
pub fn offered(shot: Shot) -> List<Fix> {
  claim every fix in result {
    gets_further(obstacles.find(shot), obstacles.find(fix.applied_to(shot)))
  }

  // Whatever is blamed comes with a fix for that very thing.
  claim if obstacles.find(shot) == :lamps {
    any fix in result { fix is :replace_lamps(_) }
  }

  claim if obstacles.find(shot) == :frame_rates { result.has(:free_rates) }
  claim if obstacles.find(shot) == :shutter { result.has(:free_shutter) }

  // Any set of lamps that would do is offered, or a smaller one is, and no larger one.
  claim every places: List<Int> {
    if obstacles.find(Fix.replace_lamps(places).applied_to(shot)) returns after {
      if gets_further(obstacles.find(shot), after) {
        (any fix in result {
          fix is :replace_lamps(at) and is_same_or_fewer(shot.lamps, at, places)
        })
          and every fix in result {
            if fix is :replace_lamps(at) {
              count_left(shot.lamps, at) >= count_left(shot.lamps, places)
            }
          }
      }
    }
  }

  obstacle = obstacles.find(shot) else return []
  for_lamps = fewest_lamps(shot, obstacle).map(at => Fix.replace_lamps(at))
  prove every places: List<Int> {
    if obstacles.find(Fix.replace_lamps(places).applied_to(shot)) returns after {
      gets_further(obstacle, after) == is_enough(shot, obstacle, places)
    }
  } by {
    enough_gets_further(shot, obstacle, places)
  }

  for_camera = least_of_camera(shot, obstacle)
  prove for_lamps.size == 0 or (for_lamps + for_camera)[0] == for_lamps[0]
  for_lamps + for_camera
}

// The whole camera is changed only if neither its shutter nor its rates is enough.
fn least_of_camera(shot: Shot, obstacle: Obstacle) -> List<Fix> {
  proved require obstacles.find(shot) == obstacle
  claim every fix in result { helps(shot, obstacle, fix) and fix is not :replace_lamps(_) }
  claim every part in [Fix.free_shutter, :free_rates] {
    if helps(shot, obstacle, part) { result.has(part) }
  }

  claim if result.is_empty() { not helps(shot, obstacle, :free_camera) }
  claim if obstacle == :frame_rates { result.has(:free_rates) }
  claim if obstacle == :shutter { result.has(:free_shutter) }

  parts = [Fix.free_shutter, :free_rates].filter(fix => helps(shot, obstacle, fix))
  if parts.is_empty() and helps(shot, obstacle, :free_camera) { [:free_camera] } else { parts }
}

// Each of the smallest sets of lamps that's enough to replace, in the order of the list.
fn fewest_lamps(shot: Shot, obstacle: Obstacle) -> List<List<Int>> {
  proved require obstacles.find(shot) == obstacle
  claim every set in result { helps(shot, obstacle, :replace_lamps(set)) }
  claim if obstacle == :lamps { not result.is_empty() }
  claim every places: List<Int> {
    if is_enough(shot, obstacle, places) {
      (any set in result { is_same_or_fewer(shot.lamps, set, places) }) and every set in result {
        count_left(shot.lamps, set) >= count_left(shot.lamps, places)
      }
    }
  }

  sets = lamps.sets_that_flicker(shot.lamps).sorted_by(set => (set.size, copy set))
  prove every places: List<Int> {
    if is_enough(shot, obstacle, places) {
      any set in sets {
        is_enough(shot, obstacle, set) and is_same_or_fewer(shot.lamps, set, places)
      }
    }
  } by {
    prove every shutter: Fraction {
      if would_do(shot, obstacle, shutter) and are_steady_but(shot.lamps, places, shutter) {
        any set in sets {
          is_enough(shot, obstacle, set) and is_same_or_fewer(shot.lamps, set, places)
        }
      }
    } by {
      lamps.only_those_that_flicker_must_go(shot.lamps, places, shutter)
    }
  }

  // With no lamps left, any time is steady.
  prove would_do(shot, :lamps, Fraction(1, 120)) by {
    prove is_slow_motion(shot, fraction.whole(120))
  }

  prove is_enough(shot, :lamps, lamps.places_of(shot.lamps))

  var best = List<List<Int>>(), fewest = shot.lamps.size
  for at, set in sets {
    invariant best.size > 0 or fewest == shot.lamps.size
    invariant every kept in best {
      sets.has(kept) and kept.size == fewest and helps(shot, obstacle, :replace_lamps(kept))
    }

    invariant every done in sets[..at] {
      if is_enough(shot, obstacle, done) {
        best.size > 0 and fewest <= done.size and (fewest < done.size or best.has(done))
      }
    }

    if set.size > fewest or not helps(shot, obstacle, :replace_lamps(set)) { continue }
    if set.size < fewest { best.clear() }
    fewest = set.size
    best.push(set)
  }

  prove every places: List<Int> {
    every set in sets {
      if is_enough(shot, obstacle, set) and is_same_or_fewer(shot.lamps, set, places) {
        any kept in best { is_same_or_fewer(shot.lamps, kept, places) }
      }
    }
  } by {
    prove best.has(set) or count_left(shot.lamps, best[0]) > count_left(shot.lamps, set)
  }

  best
}

fn helps(shot: Shot, obstacle: Obstacle, fix: Fix) -> Bool {
  proved require obstacles.find(shot) == obstacle
  claim result == gets_further(obstacle, obstacles.find(fix.applied_to(shot)))
  claim if fix is :replace_lamps(at) { result == is_enough(shot, obstacle, at) }
  claim if obstacle == :frame_rates and fix == :free_rates { result }
  claim if obstacle == :shutter and fix == :free_shutter { result }

  fixed = fix.applied_to(shot)
  if fix is :replace_lamps(at) {
    proof enough_gets_further(shot, obstacle, at)
  }

  after = obstacles.find(fixed) else return true
  prove if fix is :free_rates | :free_shutter {
    every rate: Fraction { could_be_steady(fixed, rate) == could_be_steady(shot, rate) }
  }

  Int(after) > Int(obstacle)
}

// A flicker-free lamp isn't listed, so replacing a lamp takes it off the list.
pub fn Fix.applied_to(self, take shot: Shot) -> Shot {
  // No fix gets its setting by asking more of the singer.
  claim result.lyric == old shot.lyric and result.song == old shot.song
  claim result == Shot { ..old shot, lamps: result.lamps, camera: result.camera }
  claim result.lamps == match self {
    :replace_lamps(at) => lamps.all_but(old shot.lamps, at)
    else => old shot.lamps
  }

  claim result.camera == Camera {
    ..old shot.camera,
    shutter_control: if self is :free_shutter | :free_camera {
      :any_time
    } else {
      old shot.camera.shutter_control
    },
    rate_control: if self is :free_rates | :free_camera {
      :any_whole
    } else {
      old shot.camera.rate_control
    },
    top_rate: if self is :free_rates | :free_camera {
      result.camera.top_rate
    } else {
      old shot.camera.top_rate
    },
  }

  // No fix leaves the director with a slower camera.
  claim result.camera.top_rate >= old shot.camera.top_rate
  claim every rate: Fraction {
    if can_shoot(old shot.camera, rate) {
      if result.camera.rate_control == :listed {
        can_shoot(result.camera, rate)
      } else {
        rate.top <= result.camera.top_rate * rate.bottom
      }
    }
  }

  if self is :replace_lamps(at) { shot.lamps = lamps.all_but(shot.lamps, at) }
  if self is :free_shutter | :free_camera { shot.camera.shutter_control = :any_time }
  if self is :free_rates | :free_camera {
    shot.camera.top_rate = freed_top_rate(shot.camera)
    shot.camera.rate_control = :any_whole
  }

  shot
}

// A camera that takes any whole rate goes to 120 at least, and as far as the one that it replaces.
fn freed_top_rate(camera: Camera) -> TopRate {
  claim result >= 120 and result >= camera.top_rate
  claim every rate: Fraction {
    if can_shoot(camera, rate) { rate.top <= result * rate.bottom }
  }

  var top: TopRate = max(camera.top_rate, 120)
  if camera.rate_control == :any_whole { return top }
  for at, rate in camera.rates {
    invariant every done in camera.rates[..at] { done.frames <= top * done.seconds }

    top = max(top, rate.frames.ceil_div(rate.seconds))
  }

  prove every listed in camera.rates { listed.fps().top <= top * listed.fps().bottom }
  top
}

proof fn enough_gets_further(shot: Shot, obstacle: Obstacle, places: List<Int>) {
  claim if obstacles.find(Fix.replace_lamps(places).applied_to(shot)) returns after {
    gets_further(obstacle, after) == is_enough(shot, obstacle, places)
  }

  if Fix.replace_lamps(places).applied_to(shot) returns fixed {
    some_steady_time_would_do(fixed, obstacle)
    prove every shutter: Fraction {
      would_do(fixed, obstacle, shutter) == would_do(shot, obstacle, shutter)
    }
  }
}

proof fn some_steady_time_would_do(shot: Shot, obstacle: Obstacle) {
  claim if obstacles.find(shot) returns found {
    gets_further(obstacle, found) == any shutter: Fraction {
      would_do(shot, obstacle, shutter) and lamps.spans_whole_pulses(shot.lamps, shutter)
    }
  }
}

// Whether replacing the lamps at these places gets the shot past its obstacle.
spec fn is_enough(shot: Shot, obstacle: Obstacle, places: [Int]) -> Bool {
  any shutter: Fraction {
    would_do(shot, obstacle, shutter) and are_steady_but(shot.lamps, places, shutter)
  }
}

// Whether this shutter time would get the shot past its obstacle, if it were steady.
spec fn would_do(shot: Shot, obstacle: Obstacle, shutter: Fraction) -> Bool {
  any rate: Fraction {
    is_slow_motion(shot, rate) and is_within_frame(shutter, rate) and match obstacle {
      :lamps => true
      :frame_rates => can_shoot(shot.camera, rate)
      :shutter => can_shoot(shot.camera, rate) and can_expose(shot.camera, rate, shutter)
      :uncounted | :singer => can_shoot(shot.camera, rate)
        and can_expose(shot.camera, rate, shutter)
        and keeps_to_pace(shot.lyric, shot.song, rate.over(shot.final_rate.fps()))
    }
  }
}

// Whether a shot has got past its obstacle, without meeting one that it had passed before.
pub spec fn gets_further(before: Obstacle?, after: Obstacle?) -> Bool {
  match before {
    none => false
    some(:lamps) => after != :lamps
    some(:frame_rates) => after is none | some(:shutter | :uncounted | :singer)
    some(:shutter) => after is none | some(:uncounted | :singer)
    some(:uncounted | :singer) => after is none
  }
}
