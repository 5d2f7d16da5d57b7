// Reads the shot that a link holds.
import json { Json }
import ./camera { RateControl, ShutterControl, TopRate }
import ./lamps { Lamp }
import ./menus { FrameRate, ShutterAngle, ShutterTime }
import ./shot { Blur, Feel, FinalRate, Name, Shot, Takes }
import ./song { BarOneTime, Lyric, Song, StartBar }

// What every link has had. Unlike a Shot's and a Camera's, these fields have no defaults to stand
// in for one that's missing.
data Answers is Json {
  feel: Feel,
  blur: Blur,
  final_rate: FinalRate,
  song: Song,
  lyric: Lyric,
  camera: CameraAnswers,
  lamps: List<Lamp>,

  // A link from before there were cues has none of these, and any other has them all.
  bar_one_at: BarOneTime?,
  start_bar: StartBar?,
  name: Name?,
  takes: Takes?,
} where [start_bar is none, name is none, takes is none].all(lacks => lacks == (bar_one_at is none))

data CameraAnswers is Json {
  rate_control: RateControl,
  rates: List<FrameRate>,
  top_rate: TopRate,
  shutter_control: ShutterControl,
  times: List<ShutterTime>,
  angles: List<ShutterAngle>,
}

// A link is made from a set card, so a whole one has a count.
pub fn read_shot(text: Str) -> Shot? {
  answers = try json.try_decode<Answers>(text)
  if answers.lyric.is_counted() { json.try_decode<Shot>(text) } else { none }
}
