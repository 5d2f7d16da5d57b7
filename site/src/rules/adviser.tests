import ../likely { ballad_counted, likely_shot }
import ./camera { Camera }
import ./fraction { whole }
import ./lamps { Lamp }
import ./menus { FrameRate }
import ./song { Lyric }

fn summary(setting: Setting?) -> Text {
  found = setting else return "nothing"
  "{found.rate.decimal(3)} fps, {found.shutter.text()} s, × {found.speed.text()}"
}

test "half speed under European lamps is 50 fps at a hundredth" {
  expect summary(choose(Shot {})) == "50 fps, 1/100 s, × 25/12"
  expect settings(Shot {}).map(setting => setting.rate.text()) == ["30", "50", "60"]
}

test "a final rate of 23.976 keeps its 1001" {
  expect summary(choose(Shot { final_rate: :fps_23_976 })) == "50 fps, 1/100 s, × 1001/480"
}

// 50 ÷ (30000/1001) is 1001/600, where a rate of exactly 29.97 would give 5000/2997.
test "every rate that's written with decimals is 1000/1001 of a whole one" {
  lyric = ballad_counted(1)
  for (final_rate, rate, expected) in [
    (FrameRate.fps_29_97, FrameRate.fps_50, "1001/600"),
    (:fps_59_94, :fps_120, "1001/500"),
    (:fps_24, :fps_29_97, "1250/1001"),
    (:fps_24, :fps_47_952, "2000/1001"),
    (:fps_24, :fps_119_88, "5000/1001"),
    (:fps_24, :fps_239_76, "10000/1001"),
    (:fps_29_97, :fps_119_88, "4"),
  ] {
    shot = Shot { final_rate, lyric, camera: Camera { rates: [rate] }, lamps: [] }
    expect choose(shot)?.speed.text() == expected
  }
}

test "the singer's pace holds back a slower feel" {
  expect summary(choose(Shot { feel: :weightless })) == "60 fps, 1/100 s, × 5/2"
  lyric = Lyric { ..Shot {}.lyric, singer_pace: 13 }
  expect summary(choose(Shot { feel: :suspended, lyric })) == "100 fps, 1/100 s, × 25/6"
}

test "a picked rate is used only if it works" {
  expect summary(choose(Shot { picked_rate: whole(30) })) == "30 fps, 1/50 s, × 5/4"
  expect summary(choose(Shot { picked_rate: whole(100) })) == "50 fps, 1/100 s, × 25/12"
}

// Half speed at 30 is 60 fps, which is a fifth above 50, as 72 is a fifth above it.
test "of two speeds that are equally near, the slower wins" {
  camera = Camera { rates: [:fps_72, :fps_50] }
  expect summary(choose(Shot { final_rate: :fps_30, camera })) == "50 fps, 1/100 s, × 5/3"
}

test "slow motion begins at a tenth slower than life" {
  shot = Shot { final_rate: :fps_30, camera: Camera { rate_control: :any_whole, top_rate: 34 } }
  expect slow_motion_rates(shot) == [whole(33), whole(34)]
}

test "the slowest steady setting is the first of them" (shot: Shot, seed: u64) {
  for tried in [shot, likely_shot(seed)] {
    expect slowest_steady(tried) == steady_settings(tried).first()
  }
}

test "lamps from two countries leave nothing" {
  expect choose(Shot { lamps: [Lamp(:mains_50), Lamp(:mains_60)] }) is none
}

test "a setting's angle, light and pitch" {
  setting = Setting(whole(24), whole(96), Fraction(1, 192))
  expect setting.angle() == whole(180)
  expect setting.light_needed() == whole(4)
  expect setting.stops_lost() == 2.0 and setting.semitones_up() == 24.0
}

// This works in floats and seconds, as someone on set would, and shares no code with the adviser.
test "the advice holds up with a stopwatch" (shot: Shot) {
  setting = choose(shot) else return
  (rate, shutter) = (setting.rate.to_float(), setting.shutter.to_float())
  speed = rate * F64(shot.final_rate.seconds) / F64(shot.final_rate.frames)
  lyric_seconds = F64(shot.lyric.line.beats) * 60.0 / F64(shot.song.tempo) / speed
  expect setting.speed.to_float().is_near(speed, 1e-9)
  expect F64(shot.lyric.line.count()) / lyric_seconds <= F64(shot.lyric.singer_pace) + 1e-9
  expect shutter <= 1.0 / rate + 1e-12
  for lamp in shot.lamps {
    pulses = shutter * F64(lamp.pulses)
    expect pulses > 0.5 and pulses.is_near(pulses.round(), 1e-9)
  }
}

test "a free shutter is as near to the wanted blur as any steady time" (
  blur: shot.Blur,
  pulses: lamps.Pulses,
) {
  shot = Shot { blur, camera: Camera {}, lamps: [Lamp { kind: :dimmed_led, pulses }] }
  for setting in settings(shot) {
    wanted = blur.shutter_at(setting.rate)
    for count in 1..=whole(pulses).over(setting.rate).floor() {
      expect setting.shutter.gap_to(wanted).is_at_most(Fraction(count, pulses).gap_to(wanted))
    }
  }
}

test "the best match heads the list, and no setting is nearer to the feel" (shot: Shot) {
  best = choose(Shot { ..shot, picked_rate: none })
  expect best == nearest_first(shot).first()
  chosen = best else return
  wanted = F64(shot.feel.quarters) / 4.0
  for other in settings(shot) {
    expect (chosen.speed.to_float() / wanted).log2().abs()
      <= (other.speed.to_float() / wanted).log2().abs() + 1e-9
  }
}
