import ../likely { crowded_shot }
import ../model
import ./camera { Camera }
import ./lamps { Lamp }
import ./song { Lyric }

test "either of two clashing lamps can go, but not one that's no trouble" {
  shot = Shot { camera: Camera {}, lamps: [Lamp(:mains_50), Lamp(:dimmed_led), Lamp(:mains_60)] }
  expect offered(shot) == [:replace_lamps([0]), :replace_lamps([2])]
  expect offered(Shot { lamps: [Lamp(:mains_50), Lamp(:mains_60)] })
    == [:replace_lamps([0]), :replace_lamps([1])]
}

test "all the lamps go only if no one of them is enough" {
  slow = Lamp { kind: :dimmed_led, pulses: 20 }
  expect offered(Shot { lamps: [slow, slow] }) == [:replace_lamps([0, 1])]
}

// No two of these share a beat that's fast enough, so a search of the sets would try a billion.
test "of thirty lamps that all clash, each can be the one that's left" {
  lights = List.filled_by(30, at => Lamp { kind: :dimmed_led, pulses: 40_000 + at })
  shot = Shot {
    final_rate: :fps_30,
    camera: Camera { rate_control: :any_whole, top_rate: 1000 },
    lamps: lights,
  }

  expect offered(shot).map(fix => fix.applied_to(shot).lamps)
    == lights.reversed().map(lamp => List.filled(1, lamp))
}

test "the lamps to replace are those that trying every set of them finds" (seed: u64) {
  shot = crowded_shot(seed)
  left = offered(shot).map(fix => fix.applied_to(shot).lamps).filter(lamps => lamps != shot.lamps)
  expect left == model.best_lamps_left(shot)
}

test "whatever blames the lamps or the camera comes with a fix for that very thing" (shot: Shot) {
  fixes = offered(shot)
  match obstacles.find(shot) {
    none | some(:uncounted) => expect fixes.is_empty()
    some(:lamps) => expect fixes.any(fix => fix is :replace_lamps(_))
    some(:frame_rates) => expect fixes.has(:free_rates)
    some(:shutter) => expect fixes.has(:free_shutter)
    some(:singer) => expect fixes.all(fix => obstacles.find(fix.applied_to(shot)) is none)
  }
}

fn top_rate_after_freeing(camera: Camera) -> Int {
  each(Fix.free_rates, :free_camera).applied_to(Shot { camera }).camera.top_rate
}

test "a camera that takes any whole rate reaches 120, or as far as the one that it replaces" {
  expect top_rate_after_freeing(Camera { rate_control: :any_whole, top_rate: 25 }) == 120
  expect top_rate_after_freeing(Camera { rates: [:fps_24], top_rate: 1000 }) == 1000
  expect top_rate_after_freeing(Camera { rates: [:fps_239_76, :fps_24] }) == 240
}

test "rates that are ticked but not in use don't raise the top rate" {
  expect top_rate_after_freeing(Camera { rate_control: :any_whole, rates: [:fps_240] }) == 120
}

// A 360° shutter is steady at 50 and 100 fps, and at a pace of 5 she can't sing either.
test "the whole camera goes only if neither its rates nor its shutter is enough" {
  camera = Camera { rates: [:fps_100], shutter_control: :angles, angles: [:degrees_360] }
  shot = Shot { camera, lyric: Lyric { ..Shot {}.lyric, singer_pace: 5 } }
  expect offered(shot) == [:free_camera]
  expect offered(Shot { ..shot, lyric: Shot {}.lyric }) == [:free_rates]
}
