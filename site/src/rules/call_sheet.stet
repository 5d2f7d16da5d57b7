// The advice for every shot in the list, and the time that they take together.
import big { Integer }
import ./adviser
import ./camera { Camera }
import ./card
import ./fixes { Fix }
import ./obstacles { Obstacle }
import ./reasons
import ./setting { Setting }
import ./shot { Shot }
import ./shot_list { ShotId, ShotList }

pub type Advice = card(Setting) | stopped(Obstacle)

pub data Row { key id: ShotId, title: Text, shot: Shot, advice: Advice }

pub fn rows(list: ShotList) -> List<Row> {
  claim result.size == list.shots.size
  claim every at, row in result {
    row.shot == list.shot(at) and is_advised_alone(row.shot, row.advice)
  }

  List.filled_by(list.shots.size, at => Row {
    id: list.shots[at].id,
    title: list.title(at),
    shot: list.shot(at),
    advice: advice_for(list.shot(at)),
  })
}

fn advice_for(shot: Shot) -> Advice {
  claim is_advised_alone(shot, result)

  if adviser.choose(shot) is some(setting) { return :card(setting) }
  :stopped(obstacles.find(shot) else panic("a shot with no setting has an obstacle"))
}

spec fn is_advised_alone(shot: Shot, advice: Advice) -> Bool {
  match advice {
    :card(setting) => adviser.choose(shot) == setting
    :stopped(obstacle) => adviser.choose(shot) is none and obstacles.find(shot) == obstacle
  }
}

pub fn Row.setting(self) -> Setting? {
  if @advice is :card(setting) { setting } else { none }
}

pub fn Row.bars(self) -> Text {
  (first, last) = (@shot.start_bar, @shot.last_bar())
  if first == last { "bar {first}" } else { "bars {first} to {last}" }
}

pub fn Row.heading(self) -> Text {
  "{@title}: {@bars()}, {@shot.takes.with_noun("take", "takes")}"
}

pub fn Row.summary(self) -> Text { @summary_parts().join(" · ") }

// The camera speed, the shutter, the playback and the cue as the card has them, or what stops it.
pub fn Row.summary_parts(self) -> List<Text> {
  match @advice {
    :card(setting) => card.summary_parts(@shot, setting)
    :stopped(obstacle) => [reasons.headline(@shot, obstacle)]
  }
}

// The places of the other shots that have a card, and that a change to one shot would give another
// camera speed or shutter, or would leave with none.
pub data Upset { changed: List<Int>, stopped: List<Int> }

pub fn upset_by(sheet: [Row], open: Int, fix: Fix) -> Upset {
  require 0 <= open < sheet.size
  claim every at in result.changed + result.stopped { 0 <= at < sheet.size and at != open }
  claim if fix is :replace_lamps(_) { result.changed.is_empty() and result.stopped.is_empty() }
  claim if fix is not :replace_lamps(_) and fix.applied_to(sheet[open].shot) returns fixed {
    every at, row in sheet {
      at == open
        or (result.changed.has(at) == (effect_on(row, fixed.camera) == :changed)
          and result.stopped.has(at) == (effect_on(row, fixed.camera) == :stopped))
    }
  }

  if fix is :replace_lamps(_) { return Upset { changed: [], stopped: [] } }
  camera = fix.applied_to(sheet[open].shot).camera
  effects = sheet.map(row => effect_on(row, camera))
  Upset {
    changed: others_with(effects, :changed, open),
    stopped: others_with(effects, :stopped, open),
  }
}

fn others_with(effects: [Effect], wanted: Effect, open: Int) -> List<Int> {
  claim every at: Int {
    result.has(at) == (0 <= at < effects.size and at != open and effects[at] == wanted)
  }

  var places = List<Int>()
  for at, effect in effects {
    if at != open and effect == wanted { places.push(at) }
  }

  places
}

type Effect = unharmed | changed | stopped

fn effect_on(row: Row, camera: Camera) -> Effect {
  claim if row.advice is :card(before) {
    match adviser.choose(Shot { ..row.shot, camera }) {
      none => result == :stopped
      some(after) => result != :stopped
        and (result == :unharmed) == ((after.rate, after.shutter) == (before.rate, before.shutter))
    }
  } else {
    result == :unharmed
  }

  before = row.setting() else return :unharmed
  after = adviser.choose(Shot { ..row.shot, camera }) else return :stopped
  if after.rate == before.rate and after.shutter == before.shutter { :unharmed } else { :changed }
}

// What a change would do to the other shots, which is nothing if this is empty.
pub fn side_effects(sheet: [Row], open: Int, fix: Fix) -> Text {
  upset = upset_by(sheet, open, fix)
  var sentences = List<Text>()
  if not upset.changed.is_empty() {
    sentences.push("Also changes the settings of {name_shots(sheet, upset.changed)}.")
  }

  if not upset.stopped.is_empty() {
    sentences.push("Takes the card away from {name_shots(sheet, upset.stopped)}.")
  }

  sentences.join(" ")
}

fn name_shots(sheet: [Row], places: [Int]) -> Text {
  reasons.in_a_list(places.map(at => sheet[at].title))
}

// Every shot in order, and then the total, for a message.
pub fn plain_text(sheet: [Row]) -> Text {
  parts = sheet.map(row => match row.advice {
    :card(setting) => "{row.heading()}\n{card.plain_text(row.shot, setting)}"
    :stopped(_) => "{row.heading()}\nNo card: {row.summary()}"
  })

  "{parts.join("\n\n")}\n\n{total(sheet)}"
}

pub fn total(sheet: [Row]) -> Text {
  left_out = sheet.count(row => row.setting() is none)
  time = if left_out == sheet.size {
    "0.0 s"
  } else {
    card.tenths_of_seconds(tenths_rolling(sheet))
  }

  rolling = "The camera rolls for {time} in all."
  if left_out == 0 { return rolling }
  "{rolling} That leaves out {left_out.with_noun("shot", "shots")} with no card."
}

// The takes are added exactly and rounded once. Each rate brings its own factor to the bottom of
// the sum, so a few of them are too much for an Int.
fn tenths_rolling(sheet: [Row]) -> Int {
  var top = Integer.from_int(0), bottom = Integer.from_int(1)
  for row in sheet {
    setting = row.setting() else continue
    seconds = row.shot.song.take_seconds(setting.speed)
    top = top.mul_int(seconds.bottom).add(bottom.mul_int(seconds.top * row.shot.takes))
    bottom = bottom.mul_int(seconds.bottom)
  }

  top.mul_int(10).div_rounded(bottom, :half_up)?.to_int() else panic("thirty shots' time is an Int")
}
