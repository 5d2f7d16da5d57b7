const europe = [Lamp(:mains_50)]
const america = [Lamp(:mains_60)]

test "listed rates come in order, once each" {
  camera = Camera { rates: [:fps_60, :fps_59_94, :fps_24, :fps_60] }
  expect camera.frame_rates() == [whole(24), Fraction(60_000, 1001), whole(60)]
}

test "every row of the menus has the value in its name" {
  for rate in FrameRate.all {
    expect rate.name == "fps_{rate.fps().decimal(3).replace(".", "_")}"
  }

  for time in ShutterTime.all { expect time.name == "one_over_{time.per_second}" }
  for angle in ShutterAngle.all {
    degrees = angle.seconds_at(whole(1)).times(whole(360))
    expect angle.name == "degrees_{degrees.decimal(1).replace(".", "_")}"
  }
}

test "a menu of times gives the nearest steady one that fits in the frame" {
  camera = Camera { shutter_control: :times }
  expect camera.steady_shutter(europe, whole(50), Fraction(1, 200)) == Fraction(1, 100)
  expect camera.steady_shutter(europe, whole(50), Fraction(1, 60)) == Fraction(1, 50)
  expect camera.steady_shutter(europe, whole(60), Fraction(1, 60)) == Fraction(1, 100)
  expect camera.steady_shutter(america, whole(100), Fraction(1, 200)) is none
}

test "an angle is steady only at some rates" {
  camera = Camera { shutter_control: :angles }
  expect camera.steady_shutter(europe, whole(48), Fraction(1, 96)) == Fraction(1, 100)
  expect camera.steady_shutter(europe, whole(49), Fraction(1, 98)) is none
}

test "a free shutter gives the wanted time when no lamp pulses" {
  expect Camera {}.steady_shutter([], whole(49), Fraction(1, 98)) == Fraction(1, 98)
}

test "a free shutter rounds up or down to a whole pulse" {
  leds = [Lamp(:dimmed_led)]
  expect Camera {}.steady_shutter(leds, whole(48), Fraction(1, 96)) == Fraction(10, 1000)
  expect Camera {}.steady_shutter(leds, whole(51), Fraction(1, 102)) == Fraction(10, 1000)
  expect Camera {}.steady_shutter(europe, whole(101), Fraction(1, 202)) is none
}

test "the shorter of two that tie wins, on a menu of times or of angles" {
  camera = each(
    Camera { shutter_control: :times, times: [:one_over_50, :one_over_200] },
    Camera { shutter_control: :angles, angles: [:degrees_360, :degrees_90] },
  )

  expect camera.steady_shutter([], whole(50), Fraction(1, 100)) == Fraction(1, 200)
}
