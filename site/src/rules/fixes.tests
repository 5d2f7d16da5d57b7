import ./camera { Camera }
import ./lamps { Lamp }

test "either of two clashing lamps can go, but not one that's no trouble" {
  shot = Shot { camera: Camera {}, lamps: [Lamp(:mains_50), Lamp(:dimmed_led), Lamp(:mains_60)] }
  expect offered(shot) == [:replace_lamp(0), :replace_lamp(2)]
  expect offered(Shot { lamps: [Lamp(:mains_50), Lamp(:mains_60)] })
    == [:replace_lamp(0), :replace_lamp(1)]
}

test "all the lamps go only if no one of them is enough" {
  slow = Lamp { kind: :dimmed_led, pulses: 20 }
  expect offered(Shot { lamps: [slow, slow] }) == [:replace_all_lamps]
}

test "whatever blames the lamps or the camera comes with a fix for that very thing" (shot: Shot) {
  fixes = offered(shot)
  match obstacles.find(shot) {
    none => expect fixes.is_empty()
    some(:lamps) => expect fixes.any(fix => fix is :replace_lamp(_) | :replace_all_lamps)
    some(:frame_rates) => expect fixes.has(:free_rates)
    some(:shutter) => expect fixes.has(:free_shutter)
    some(:singer) => expect fixes.all(fix => obstacles.find(fix.applied_to(shot)) is none)
  }
}
