// Links to a card and to a list: how each is written, found in an address, and read back.
import crc
import json { Json }
import ./camera { RateControl, ShutterControl, TopRate }
import ./lamps { Lamp }
import ./menus { FrameRate, ShutterAngle, ShutterTime }
import ./shot { Blur, Feel, FinalRate, Name, Shot, Takes }
import ./shot_list { ShotList, list_of_one }
import ./song { BarOneTime, Lyric, Song, StartBar }

const shot_parameter = "shot"
const list_mark = "list-"

// These two give what follows the page's own address.
pub fn to_shot(shot: Shot) -> Text { "?{shot_parameter}={json.encode(shot).percent_encode()}" }

// A browser never sends what follows the # to the host, so this can be as long as it needs to be.
pub fn to_list(list: ShotList) -> Text { "#{write_list(list).percent_encode()}" }

// The text of the link in an address, if there is one, even if it can't be read. `query` looks up
// one of the address's parameters.
pub fn find(fragment: Str, query: fn(Str) -> Text?) -> Text? {
  if fragment.starts_with(list_mark) { fragment } else { query(shot_parameter) }
}

pub fn read(text: Str) -> ShotList? {
  if text.starts_with(list_mark) { read_list(text) } else { read_shot(text).map(list_of_one) }
}

// A list may have shots with no count, and any number of shots and lamps, so only a checksum can
// show that nothing is missing.
fn write_list(list: ShotList) -> Text {
  answers = json.encode(list)
  "{list_mark}{crc.crc32(0, answers)}-{answers}"
}

fn read_list(text: Str) -> ShotList? {
  (checksum, some(answers)) = (try text.strip_prefix(list_mark)).cut('-') else return none
  if checksum == "{crc.crc32(0, answers)}" { json.try_decode<ShotList>(answers) } else { none }
}

// A link is made from a set card, so a whole one has a count.
fn read_shot(text: Str) -> Shot? {
  answers = try json.try_decode<Answers>(text)
  if answers.lyric.line.is_counted() { json.try_decode<Shot>(text) } else { none }
}

// What every card's link has had. Unlike a Shot's and a Camera's, these fields have no defaults to
// stand in for one that's missing.
data Answers is Json {
  feel: Feel,
  blur: Blur,
  final_rate: FinalRate,
  song: Song,
  lyric: Lyric,
  camera: CameraAnswers,
  lamps: List<Lamp>,

  // A link from before there were cues has none of these, and any other has them all.
  bar_one_at: BarOneTime?,
  start_bar: StartBar?,
  name: Name?,
  takes: Takes?,
} where [start_bar is none, name is none, takes is none].all(lacks => lacks == (bar_one_at is none))

data CameraAnswers is Json {
  rate_control: RateControl,
  rates: List<FrameRate>,
  top_rate: TopRate,
  shutter_control: ShutterControl,
  times: List<ShutterTime>,
  angles: List<ShutterAngle>,
}
