import ../likely { likely_shot }
import ../model
import ./adviser
import ./camera { Camera }
import ./lamps { Lamp }
import ./song { Song }

test "a duration is rounded before it's split into minutes" {
  expect duration(Fraction(96, 7)) == "13.7 s"
  expect duration(Fraction(5996, 100)) == "1 min 0.0 s"
  expect duration(Fraction(1451, 10)) == "2 min 25.1 s"
  expect duration(Fraction(1, 20)) == "0.1 s"
  expect duration(Fraction(1, 100)) == "under 0.1 s"
}

test clock_time {
  0          => "0:00.000"
  59_999     => "0:59.999"
  69_071     => "1:09.071"
  36_552_000 => "609:12.000"
}

test "a long shutter loses no light, or gains some" {
  expect light_lost(Setting(whole(24), whole(48), Fraction(1, 96))) == "1 stop"
  expect light_lost(Setting(whole(24), whole(48), Fraction(1, 48))) == "None"
  expect light_lost(Setting(whole(24), whole(30), Fraction(1, 30))) == "Gains 0.7 stops"
}

// A normal shot's shutter is 1/48 s for a 24 fps video, but 1/100 s for a 50 fps one.
test "light lost is measured against the video's own rate" {
  shutter = Fraction(1, 200)
  expect light_lost(Setting(whole(24), whole(100), shutter)) == "2.1 stops"
  expect light_lost(Setting(whole(25), whole(100), shutter)) == "2 stops"
  expect light_lost(Setting(whole(30), whole(100), shutter)) == "1.7 stops"
  expect light_lost(Setting(whole(50), whole(100), shutter)) == "1 stop"
  expect light_lost(Setting(whole(60), whole(100), shutter)) == "0.7 stops"
}

test "the shutter is given as the camera is set" {
  setting = Setting(whole(24), whole(30), Fraction(3, 100))
  by_time = shutter_entry(Shot {}, setting)
  expect by_time.figure == "3/100 s"
  expect by_time.detail == "1/≈33.333 on the dial, an angle of 324°"
  by_angle = shutter_entry(Shot { camera: Camera { shutter_control: :angles } }, setting)
  expect by_angle.figure == "324°" and by_angle.detail == "a time of 3/100 s"
}

test "the conditions give the song and every lamp as they were entered" {
  song = Song { tempo: 92.5, beats_per_bar: 4, bars: 1, count_in_bars: 0 }
  expect conditions(Shot {
    song,
    lamps: [Lamp(:mains_60), Lamp { kind: :dimmed_led, pulses: 600 }],
  })
    == "For 1 bar at 92.5 BPM, after 0 bars of count-in. Lamps that pulse: Lamps on 60 Hz mains, Dimmed LEDs at 600 Hz."
  expect conditions(Shot { lamps: [] }).ends_with("Lamps that pulse: none.")
}

test "any shot's card can be written" (shot: Shot) {
  for setting in adviser.settings(shot) { expect entries(shot, setting).size == 9 }
}

fn copied_entries(shot: Shot) -> List<Text>? {
  var lines = plain_text(shot, try adviser.choose(shot)).lines().map(line => "{line}")
  _ = lines.pop()
  lines
}

test "a likely shot's card is the plain model's, word for word" (seed: u64) {
  shot = likely_shot(seed)
  expect copied_entries(shot) == model.advice(shot).map(plan => model.card(shot, plan))
}

test "so is any other shot's" (shot: Shot) {
  expect copied_entries(shot) == model.advice(shot).map(plan => model.card(shot, plan))
}

test "most likely shots have a card, and the rest meet each obstacle" {
  verdicts = List.filled_by(300, seed => model.verdict(likely_shot(u64(seed))))
  expect verdicts.count(verdict => verdict.contains("fps")) > 150
  expect Set.of(verdicts.filter(verdict => not verdict.contains("fps"))).size == 4
}
