// The advice for every shot in the list, and the time that they take together.
import big { Integer }
import ./adviser
import ./card
import ./fraction { Fraction }
import ./obstacles { Obstacle }
import ./reasons
import ./setting { Setting }
import ./shot { Shot }
import ./shot_list { ShotId, ShotList }

pub type Advice = card(Setting) | stopped(Obstacle)

pub data Row { key id: ShotId, title: Text, shot: Shot, advice: Advice }

pub fn rows(list: ShotList) -> List<Row> {
  claim result.size == list.shots.size
  claim every at, row in result {
    row.shot == list.shot(at) and is_advised_alone(row.shot, row.advice)
  }

  List.filled_by(list.shots.size, at => Row {
    id: list.shots[at].id,
    title: list.title(at),
    shot: list.shot(at),
    advice: advice_for(list.shot(at)),
  })
}

fn advice_for(shot: Shot) -> Advice {
  claim is_advised_alone(shot, result)

  if adviser.choose(shot) is some(setting) { return :card(setting) }
  :stopped(obstacles.find(shot) else panic("a shot with no setting has an obstacle"))
}

spec fn is_advised_alone(shot: Shot, advice: Advice) -> Bool {
  match advice {
    :card(setting) => adviser.choose(shot) == setting
    :stopped(obstacle) => adviser.choose(shot) is none and obstacles.find(shot) == obstacle
  }
}

pub fn Row.setting(self) -> Setting? {
  if @advice is :card(setting) { setting } else { none }
}

pub fn Row.obstacle(self) -> Obstacle? {
  if @advice is :stopped(found) { found } else { none }
}

pub fn Row.bars(self) -> Text {
  (first, last) = (@shot.start_bar, @shot.last_bar())
  if first == last { "bar {first}" } else { "bars {first} to {last}" }
}

// The camera speed, the shutter, the playback and the cue as the card has them, or what stops it.
pub fn Row.summary(self) -> Text {
  match @advice {
    :card(setting) => {
      entries = card.entries(@shot, setting)
      "{entries[0].figure} · {entries[1].figure} · song at {entries[2].figure} · cue {entries[6].figure}"
    }
    :stopped(obstacle) => reasons.headline(@shot, obstacle)
  }
}

pub fn total(sheet: [Row]) -> Text {
  left_out = sheet.count(row => row.setting() is none)
  time = if left_out == sheet.size {
    "0.0 s"
  } else {
    card.tenths_of_seconds(tenths_rolling(sheet))
  }

  rolling = "The camera rolls for {time} in all."
  if left_out == 0 { return rolling }
  "{rolling} That leaves out {left_out.with_noun("shot", "shots")} with no card."
}

// The takes are added exactly and rounded once. Each rate brings its own factor to the bottom of
// the sum, so a few of them are too much for an Int.
fn tenths_rolling(sheet: [Row]) -> Int {
  var top = Integer.from_int(0), bottom = Integer.from_int(1)
  for row in sheet {
    setting = row.setting() else continue
    seconds = row.shot.song.take_seconds(setting.speed)
    top = top.mul_int(seconds.bottom).add(bottom.mul_int(seconds.top * row.shot.takes))
    bottom = bottom.mul_int(seconds.bottom)
  }

  top.mul_int(10).div_rounded(bottom, :half_up)?.to_int() else panic("thirty shots' time is an Int")
}
