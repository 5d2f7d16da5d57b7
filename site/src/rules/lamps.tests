test "mains lamps are steady at their own pulses" {
  expect are_steady([Lamp(:mains_50)], Fraction(1, 100))
  expect are_steady([Lamp(:mains_50)], Fraction(3, 100))
  expect not are_steady([Lamp(:mains_50)], Fraction(1, 96))
  expect not are_steady([Lamp(:mains_50)], Fraction(1, 200))
  expect are_steady([Lamp(:mains_60)], Fraction(1, 120))
  expect not are_steady([Lamp(:mains_60)], Fraction(1, 125))
}

test "a shutter has to suit every lamp" {
  expect not are_steady([Lamp(:mains_50), Lamp(:fairy_50)], Fraction(1, 100))
  expect are_steady([Lamp(:mains_50), Lamp(:fairy_50)], Fraction(1, 50))
  expect are_steady([], Fraction(1, 97))
}

test "lamps from two countries are in step only twenty times a second" {
  expect shared_beat([Lamp(:mains_50), Lamp(:mains_60)]) == 20
  expect shared_beat([Lamp(:video_wall), Lamp(:mains_60)]) == 120
  expect shared_beat([]) is none
}
