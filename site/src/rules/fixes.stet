// Changes to the lamps or the camera that get a shot past its obstacle.
import ./obstacles
import ./shot { Shot }

pub type Fix = replace_lamp(at: Size) | replace_all_lamps | free_shutter | free_rates | free_camera

// A sweeping change is offered only if no part of it is enough by itself.
pub fn offered(shot: Shot) -> List<Fix> {
  lamp_fixes = List.filled_by(shot.lamps.size, at => Fix.replace_lamp(at))
  smallest_that_help(shot, lamp_fixes, :replace_all_lamps)
    + smallest_that_help(shot, [:free_shutter, :free_rates], :free_camera)
}

fn smallest_that_help(shot: Shot, small: [Fix], sweeping: Fix) -> List<Fix> {
  helpful = small.filter(fix => helps(shot, fix))
  if helpful.is_empty() and helps(shot, sweeping) { [sweeping] } else { helpful }
}

fn helps(shot: Shot, fix: Fix) -> Bool {
  before = obstacles.find(shot) else return false
  after = obstacles.find(fix.applied_to(shot)) else return true
  Int(after) > Int(before)
}

// A flicker-free lamp isn't listed, so replacing a lamp takes it off the list.
pub fn Fix.applied_to(self, take shot: Shot) -> Shot {
  // No fix gets its setting by asking more of the singer.
  claim result.lyric == old shot.lyric and result.song == old shot.song

  match self {
    :replace_lamp(at) => _ = shot.lamps.remove(at)
    :replace_all_lamps => shot.lamps.clear()
    else => {}
  }

  if self is :free_shutter | :free_camera { shot.camera.shutter_control = :any_time }
  if self is :free_rates | :free_camera {
    shot.camera.rate_control = :any_whole
    shot.camera.top_rate = max(shot.camera.top_rate, 120)
  }

  shot
}
