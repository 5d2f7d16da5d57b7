// Changes to the lamps or the camera that get a shot past its obstacle.
import ./camera { Camera, TopRate, can_shoot }
import ./fraction { Fraction }
import ./obstacles { Obstacle, could_be_steady }
import ./shot { Shot }

pub type Fix = replace_lamp(at: Size) | replace_all_lamps | free_shutter | free_rates | free_camera

// A sweeping change is offered only if no part of it is enough by itself.
pub fn offered(shot: Shot) -> List<Fix> {
  claim every fix in result {
    gets_further(obstacles.find(shot), obstacles.find(fix.applied_to(shot)))
  }

  // Whatever is blamed comes with a fix for that very thing.
  claim if obstacles.find(shot) == :lamps {
    any fix in result { fix is :replace_lamp(_) | :replace_all_lamps }
  }

  claim if obstacles.find(shot) == :frame_rates { result.has(:free_rates) }
  claim if obstacles.find(shot) == :shutter { result.has(:free_shutter) }

  lamp_fixes = List.filled_by(shot.lamps.size, at => Fix.replace_lamp(at))
  for_lamps = smallest_that_help(shot, lamp_fixes, :replace_all_lamps)
  for_camera = smallest_that_help(shot, [:free_shutter, :free_rates], :free_camera)
  prove if obstacles.find(shot) == :lamps {
    for_lamps.size > 0 and (for_lamps + for_camera)[0] == for_lamps[0]
  }

  for_lamps + for_camera
}

fn smallest_that_help(shot: Shot, small: [Fix], sweeping: Fix) -> List<Fix> {
  claim every fix in result { helps(shot, fix) and (small.has(fix) or fix == sweeping) }
  claim every fix in small {
    if helps(shot, fix) { result.has(fix) }
  }

  claim if result.is_empty() { not helps(shot, sweeping) }

  helpful = small.filter(fix => helps(shot, fix))
  if helpful.is_empty() and helps(shot, sweeping) { [sweeping] } else { helpful }
}

fn helps(shot: Shot, fix: Fix) -> Bool {
  claim result == gets_further(obstacles.find(shot), obstacles.find(fix.applied_to(shot)))
  claim if obstacles.find(shot) == :lamps and fix == :replace_all_lamps { result }
  claim if obstacles.find(shot) == :frame_rates and fix == :free_rates { result }
  claim if obstacles.find(shot) == :shutter and fix == :free_shutter { result }

  before = obstacles.find(shot) else return false
  fixed = fix.applied_to(shot)
  after = obstacles.find(fixed) else return true
  prove if fix is :free_rates | :free_shutter {
    every rate: Fraction { could_be_steady(fixed, rate) == could_be_steady(shot, rate) }
  }

  Int(after) > Int(before)
}

// A flicker-free lamp isn't listed, so replacing a lamp takes it off the list.
pub fn Fix.applied_to(self, take shot: Shot) -> Shot {
  // No fix gets its setting by asking more of the singer.
  claim result.lyric == old shot.lyric and result.song == old shot.song
  claim result == Shot { ..old shot, lamps: result.lamps, camera: result.camera }
  claim result.lamps == match self {
    :replace_lamp(at) => (old shot.lamps).without(at)
    :replace_all_lamps => []
    else => old shot.lamps
  }

  claim result.camera == Camera {
    ..old shot.camera,
    shutter_control: if self is :free_shutter | :free_camera {
      :any_time
    } else {
      old shot.camera.shutter_control
    },
    rate_control: if self is :free_rates | :free_camera {
      :any_whole
    } else {
      old shot.camera.rate_control
    },
    top_rate: if self is :free_rates | :free_camera {
      result.camera.top_rate
    } else {
      old shot.camera.top_rate
    },
  }

  // No fix leaves the director with a slower camera.
  claim result.camera.top_rate >= old shot.camera.top_rate
  claim every rate: Fraction {
    if can_shoot(old shot.camera, rate) {
      if result.camera.rate_control == :listed {
        can_shoot(result.camera, rate)
      } else {
        rate.top <= result.camera.top_rate * rate.bottom
      }
    }
  }

  match self {
    :replace_lamp(at) => _ = shot.lamps.remove(at)
    :replace_all_lamps => shot.lamps.clear()
    else => {}
  }

  if self is :free_shutter | :free_camera { shot.camera.shutter_control = :any_time }
  if self is :free_rates | :free_camera {
    shot.camera.top_rate = freed_top_rate(shot.camera)
    shot.camera.rate_control = :any_whole
  }

  shot
}

// A camera that takes any whole rate goes to 120 at least, and as far as the one that it replaces.
fn freed_top_rate(camera: Camera) -> TopRate {
  claim result >= 120 and result >= camera.top_rate
  claim every rate: Fraction {
    if can_shoot(camera, rate) { rate.top <= result * rate.bottom }
  }

  var top: TopRate = max(camera.top_rate, 120)
  if camera.rate_control == :any_whole { return top }
  for at, rate in camera.rates {
    invariant every done in camera.rates[..at] { done.frames <= top * done.seconds }

    top = max(top, rate.frames.ceil_div(rate.seconds))
  }

  prove every listed in camera.rates { listed.fps().top <= top * listed.fps().bottom }
  top
}

// Whether a shot has got past its obstacle, without meeting one that it had passed before.
pub spec fn gets_further(before: Obstacle?, after: Obstacle?) -> Bool {
  match before {
    none => false
    some(:lamps) => after != :lamps
    some(:frame_rates) => after is none | some(:shutter | :uncounted | :singer)
    some(:shutter) => after is none | some(:uncounted | :singer)
    some(:uncounted | :singer) => after is none
  }
}
