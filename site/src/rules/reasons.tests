import ../likely { ballad_counted, crowded_shot, likely_shot }
import ./camera { Camera }

test "any shot can be explained, with each of its fixes" (shot: Shot) {
  obstacle = obstacles.find(shot) else return
  expect not explain(shot, obstacle).is_empty()
  for fix in fixes.offered(shot) {
    fixed = fix.applied_to(shot)
    expect not describe_fix(shot, fix).is_empty()
    expect outcome(fixed).starts_with("Gives") == (obstacles.find(fixed) is none)
  }
}

// Changes a shot as a director would who had only the words to go by.
fn as_told(take shot: Shot, words: Str) -> Shot {
  if words.strip_prefix("Go flicker-free: ") is some(names) {
    for name in names.replace(" and ", ", ").split_text(", ") {
      if shot.lamps.find_where(lamp => lamp.label() == name) is some(at) {
        _ = shot.lamps.remove(at)
      }
    }

    if names == "every lamp" { shot.lamps.clear() }
  }

  if words.contains("any time") or words.contains("any shutter time") {
    shot.camera.shutter_control = :any_time
  }

  if words.contains("any whole rate") { shot.camera.rate_control = :any_whole }
  if words.cut_text("up to ").1 is some(rest) {
    shot.camera.top_rate = rest.cut(' ').0.to_int() else panic("{rest} has no rate")
  }

  shot
}

test "doing just what a change says has the same effect as its button" (any_shot: Shot, seed: u64) {
  for shot in [any_shot, likely_shot(seed), crowded_shot(seed)] {
    for fix in fixes.offered(shot) {
      (told, pressed) = (as_told(shot, describe_fix(shot, fix)), fix.applied_to(shot))
      expect told == pressed
    }
  }
}

fn explained(shot: Shot) -> Text? { explain(shot, try obstacles.find(shot)) }

test "the lamps are judged against the video's own rate" {
  lights = [Lamp(:fairy_50)]
  expect explained(Shot { lamps: lights }) is none
  expect explained(Shot { final_rate: :fps_50, lamps: lights })
    == "To span whole pulses, the shutter has to be open for 1/50 s or a multiple of it. That's longer than any slow-motion frame of a 50 fps video, so no camera can do it."
}

test "a shutter that must change is told what the lamps need, if there are any" {
  camera = Camera { rates: [:fps_50], shutter_control: :times, times: [:one_over_30] }
  expect explained(Shot { camera })
    == "To span whole pulses, the shutter has to be open for 1/100 s or a multiple of it. This camera has no such setting that fits in a slow-motion frame."
  expect explained(Shot { camera, lamps: [] })
    == "None of its shutter settings fits in a slow-motion frame."
}

test "a fix says what it changes, and what will still be in the way" {
  expect describe_fix(Shot { lamps: [Lamp(:mains_50), Lamp(:mains_60)] }, :replace_lamps([0, 1]))
    == "Go flicker-free: every lamp"
  expect describe_fix(Shot {}, :free_camera)
    == "Use a camera that takes any whole rate up to 120 fps and any shutter time"
  expect outcome(Shot { lyric: ballad_counted(20) }) == "Steady, but the lyric is too fast"
  expect outcome(Shot { camera: Camera { rates: [] } }) == "The camera must change as well"
}

test "a feel that's out of reach is explained at the video's own rate" {
  shot = Shot { feel: :suspended, final_rate: :fps_29_97 }
  expect explain_limit(shot, :lamps)
    == "A frame at 179.82 fps is too short for whole pulses of the lamps."
  expect explain_limit(shot, :camera)
    == "This camera has no nearer rate that's steady and singable."
}
