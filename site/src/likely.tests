// Shots such as a director would give. Few of the shots that Stet generates have a card, since
// their lamps clash or their lyrics can't be sung.
import random
import ./rules/camera { Camera, RateControl, ShutterControl }
import ./rules/fraction
import ./rules/lamps { Lamp, LampKind }
import ./rules/line { Line }
import ./rules/menus { FrameRate, ShutterAngle, ShutterTime }
import ./rules/shot { Blur, Feel, Shot, final_rates }
import ./rules/shot_list { Own, ShotList, list_of_one }
import ./rules/song { Lyric, Song, Tenths, Thousandths }
import ./rules/syllables { Syllables }

pub fn likely_shot(seed: u64) -> Shot {
  var dice = random.new(seed)
  Shot {
    feel: one_of(edit dice, Feel.all),
    blur: one_of(edit dice, Blur.all),
    final_rate: one_of(edit dice, final_rates),
    song: Song {
      tempo: Tenths.units(500 + dice.below(1300)),
      beats_per_bar: 1 + dice.below(7),
      bars: 1 + dice.below(64),
      count_in_bars: dice.below(3),
    },
    lyric: Lyric {
      line: Line { words: "la la", syllables: 1 + dice.below(10), beats: 2 + dice.below(8) },
      singer_pace: Tenths.units(30 + dice.below(100)),
    },
    camera: Camera {
      rate_control: one_of(edit dice, [RateControl.listed, :listed, :any_whole]),
      rates: some_of(edit dice, FrameRate.all),
      top_rate: 24 + dice.below(130),
      shutter_control: one_of(edit dice, ShutterControl.all),
      times: some_of(edit dice, ShutterTime.all),
      angles: some_of(edit dice, ShutterAngle.all),
    },
    lamps: List.filled_by(one_of(edit dice, [0, 1, 1, 1, 2]), _ => likely_lamp(edit dice)),
    picked_rate: if dice.below(3) == 0 {
      fraction.whole(one_of(edit dice, [40, 50, 60, 100]))
    } else {
      none
    },
    bar_one_at: Thousandths.units(dice.below(2) * dice.below(9000)),
    start_bar: 1 + dice.below(one_of(edit dice, [3, 120])),
  }
}

// Up to six lamps, some of which share a faster beat than the others. If they all share one that
// allows slow motion, it's the camera or the lyric that's in the way.
pub fn crowded_shot(seed: u64) -> Shot {
  var dice = random.new(seed ^ 1)
  shared = one_of(edit dice, [0, 0, 28, 30, 33, 36, 40, 50])
  lamps = List.filled_by(2 + dice.below(5), _ => Lamp {
    kind: :dimmed_led,
    pulses: if shared == 0 {
      one_of(edit dice, [19, 27, 33, 40, 50, 60, 96, 125]) * (1 + dice.below(4))
    } else {
      shared * (1 + dice.below(10))
    },
  })

  var shot = Shot { ..likely_shot(seed), lamps }
  if shared > 0 { shot.final_rate = one_of(edit dice, final_rates[..3]) }
  if dice.below(2) == 0 { shot.lyric.singer_pace = Tenths.units(10 + dice.below(20)) }
  if dice.below(2) == 0 { shot.camera.rates.truncate(2) }
  if dice.below(2) == 0 { shot.camera.times.truncate(3) }
  if dice.below(2) == 0 { shot.camera.angles.truncate(2) }
  if dice.below(8) == 0 { shot.lyric.line.syllables = none }
  shot
}

// Up to five shots, which share the first one's song and camera.
pub fn likely_list(seed: u64) -> ShotList {
  var dice = random.new(seed ^ 2)
  var list = list_of_one(likely_shot(seed))
  list.shots = List.filled_by(1 + dice.below(5), id => Own {
    ..list_of_one(likely_shot(seed +% u64(id))).shots[0],
    id,
    takes: 1 + dice.below(9),
  })

  for at in 1..list.shots.size {
    if dice.below(6) == 0 { list.shots[at].line.value.syllables = none }
  }

  list
}

// The Ballad's lyric, with another count.
pub fn ballad_counted(syllables: Syllables?) -> Lyric {
  var lyric = Shot {}.lyric
  lyric.line.syllables = syllables
  lyric
}

fn likely_lamp(edit dice: random.Rng) -> Lamp {
  kind = one_of(edit dice, LampKind.all)
  if kind.is_adjustable {
    Lamp { kind, pulses: one_of(edit dice, [240, 1000, 3840, 7919, 24_000]) }
  } else {
    Lamp(kind)
  }
}

fn one_of<T: Copy>(edit dice: random.Rng, items: [T]) -> T { items[dice.below(items.size)] }

// They come in any order, as they do when they're ticked.
fn some_of<T: Copy + Owned>(edit dice: random.Rng, items: [T]) -> List<T> {
  var chosen = items.filter(_ => dice.below(3) > 0)
  dice.shuffle(edit chosen)
  chosen
}
