import ../likely { ballad_counted, likely_list }
import ../model
import ./bodies
import ./camera { Camera }
import ./fraction { whole }
import ./lamps { Lamp }
import ./line { Line }
import ./shot_list { list_of_one }
import ./song { Lyric, Song }

test "each row is the plain model's for that shot alone, and so is the total" (seed: u64) {
  list = likely_list(seed)
  shots = List.filled_by(list.shots.size, at => list.shot(at))
  expect rows(list).map(row => row.summary()) == shots.map(model.summary)
  expect total(rows(list)) == model.total(shots)
}

test "a change names just the other shots that the plain model sees it upset" (seed: u64) {
  list = likely_list(seed)
  for fix in [Fix.free_shutter, :free_rates, :free_camera, :replace_lamps([0])] {
    fixed = list.with_shot(0, fix.applied_to(list.shot(0)))
    var expected = Upset { changed: [], stopped: [] }
    for at in 1..list.shots.size {
      expect fixed.shots[at] == list.shots[at]
      (before, after) = (model.advice(list.shot(at)), model.advice(fixed.shot(at)))
      if before is not none and after is none { expected.stopped.push(at) }
      if before is not none and after is not none and after != before { expected.changed.push(at) }
    }

    expect upset_by(rows(list), 0, fix) == expected
  }
}

// Under these LEDs a whole frame is steady at 29.97 and 30 fps, and she can sing only the first.
test "a camera that loses a shot's only rate is said to take its card away" {
  var list = list_of_one(Shot {
    song: Song { ..Shot {}.song, tempo: 120.1 },
    lyric: Lyric { line: Line { words: "", syllables: 8, beats: 1 }, singer_pace: 20 },
    camera: Camera { rates: [:fps_29_97], shutter_control: :angles, angles: [:degrees_360] },
    lamps: [Lamp { kind: :dimmed_led, pulses: 30_000 }],
  })

  list.shots = List.filled_by(4, id => shot_list.Own { ..list.shots[0], id })
  list.shots[0].lamps = [Lamp { kind: :dimmed_led, pulses: 27 }]
  list.shots[2].lamps = []
  expect fixes.offered(list.shot(0)).has(:free_rates)
  expect side_effects(rows(list), 0, :free_rates)
    == "Also changes the settings of Shot 3. Takes the card away from Shot 2 and Shot 4."
}

fn total_of(shot: Shot) -> Text { total(rows(list_of_one(shot))) }

// A take of the Ballad is 13.714 s, so 99 that were each rounded would come to 22 min 36.3 s.
test "the total is rounded once" {
  expect total_of(Shot { takes: 99 }) == "The camera rolls for 22 min 37.7 s in all."
}

// A beat at 200 BPM, played at twice the speed, lasts 0.15 s.
test "half a tenth goes up in the total, as it does on the card" {
  song = Song { tempo: 200, beats_per_bar: 1, bars: 1, count_in_bars: 0 }
  lyric = ballad_counted(1)
  expect total_of(Shot { final_rate: :fps_25, song, lyric, takes: 1 })
    == "The camera rolls for 0.2 s in all."
}

test "a list with no card has no time" {
  expect total_of(Shot { lyric: ballad_counted(none) })
    == "The camera rolls for 0.0 s in all. That leaves out 1 shot with no card."
}

// The answer was worked out with Python's fractions.
test "thirty rates with no factor in common are added exactly" {
  primes = List.filled_by(1000, at => 1000 - at).filter(n => every d in 2..n { n % d != 0 })
  var list = list_of_one(Shot {
    final_rate: :fps_23_976,
    song: Song { tempo: 299.9, beats_per_bar: 11, bars: 499, count_in_bars: 8 },
    lyric: Lyric { line: Line { words: "", syllables: 1, beats: 64 }, singer_pace: 20 },
    camera: bodies.typical_camera(:high_speed),
    lamps: [],
    takes: 99,
  })

  list.shots =
    List.filled_by(30, id => shot_list.Own { ..list.shots[0], id, picked_rate: whole(primes[id]) })
  expect total(rows(list)) == "The camera rolls for 1486 min 35.1 s in all."
}
