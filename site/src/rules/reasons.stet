// Obstacles, fixes and limits, in words.
import ./adviser
import ./card
import ./fixes { Fix }
import ./fraction { Fraction, larger_of, smaller_of }
import ./lamps { Lamp }
import ./line { Need }
import ./obstacles { Limit, Obstacle }
import ./setting { Setting }
import ./shot { Shot }
import ./syllables

pub fn headline(shot: Shot, obstacle: Obstacle) -> Text {
  match obstacle {
    :lamps => "The lamps must change"
    :frame_rates => "The camera's frame rates must change"
    :shutter => "The camera's shutter must change"
    :uncounted => need_of(shot).question
    :singer => "The lyric is too fast to sing"
  }
}

pub fn explain(shot: Shot, obstacle: Obstacle) -> Text {
  final_rate = card.fps(shot.final_rate.fps())
  match obstacle {
    :lamps => "{lamps_need(shot.lamps)} That's longer than any slow-motion frame of a {final_rate} video, so no camera can do it."
    :frame_rates if adviser.slow_motion_rates(shot).is_empty() =>
      "Slow motion needs a rate at least a tenth above {final_rate}, and this camera has none."
    :frame_rates => "{lamps_need(shot.lamps)} That's longer than a frame at each of this camera's slow-motion rates, so it needs a lower one."
    :shutter if shot.lamps.is_empty() => "None of its shutter settings fits in a slow-motion frame."
    :shutter =>
      "{lamps_need(shot.lamps)} This camera has no such setting that fits in a slow-motion frame."
    :uncounted => explain_need(shot)
    :singer => explain_pace(shot)
  }
}

fn need_of(shot: Shot) -> Need {
  shot.lyric.line.need() else panic("a line that has a count is never blamed for lacking one")
}

fn explain_need(shot: Shot) -> Text {
  match need_of(shot) {
    :line => "Give the quickest words that she sings in this shot. Without them there's no telling how fast the song can be played."
    :count if syllables.guess(shot.lyric.line.words) is some(guess) => ask_again(guess)
    :count => "They can be guessed only for words in the letters A to Z. Without them there's no telling how fast she can sing it."
  }
}

// For a line that could be guessed, but whose count the director has been giving herself.
pub fn ask_again(guess: Int) -> Text {
  "A count isn't carried to other words, so give what she sings. The guess for these words is {guess}."
}

pub fn lamps_need(lights: [Lamp]) -> Text {
  beat = lamps.shared_beat(lights) else return "Nothing pulses, so any shutter time is steady."
  "To span whole pulses, the shutter has to be open for {card.shutter_time(Fraction(1, beat))} or a multiple of it."
}

fn explain_pace(shot: Shot) -> Text {
  slowest =
    adviser.slowest_steady(shot) else panic("the singer is only blamed when something is steady")
  "The slowest steady setting is {card.fps(slowest.rate)}. There the line runs at {card.syllables_a_second(card.pace(shot, slowest.speed))}, and she can sing {card.pace_limit(shot)}. Cut away for this line, or put the shot over a slower one."
}

pub fn describe_fix(shot: Shot, fix: Fix) -> Text {
  rates = "any whole rate up to {fix.applied_to(shot).camera.top_rate} fps"
  match fix {
    :replace_lamps(at) => "Go flicker-free: {name_lamps(shot.lamps, at)}"
    :free_shutter => "Use a shutter that takes any time"
    :free_rates => "Use a camera that takes {rates}"
    :free_camera => "Use a camera that takes {rates} and any shutter time"
  }
}

fn name_lamps(lights: [Lamp], places: [Int]) -> Text {
  if 1 < places.size and places.size == lights.size { return "every lamp" }
  in_a_list(places.map(at => lights[at].label()))
}

// Writes "A, B and C".
pub fn in_a_list(take names: List<Text>) -> Text {
  last = names.pop() else panic("there's at least one name")
  if names.is_empty() { last } else { "{names.join(", ")} and {last}" }
}

// What the page will say once a fix is made.
pub fn outcome(fixed: Shot) -> Text {
  if adviser.choose(fixed) is some(setting) {
    return "Gives {card.fps(setting.rate)} at {card.shutter_time(setting.shutter)}"
  }

  match obstacles.find(fixed) {
    some(:uncounted) => "Steady, but {need_of(fixed).lack}"
    some(:singer) => "Steady, but the lyric is too fast"
    else => "The camera must change as well"
  }
}

pub fn explain_limit(shot: Shot, limit: Limit) -> Text {
  wanted = shot.feel.speed()
  match limit {
    :singer => "At {wanted.decimal(2)}× the line would run at {card.syllables_a_second(card.pace(shot, wanted))}, and she can sing {card.pace_limit(shot)}."
    :lamps =>
      "A frame at {card.fps(shot.wanted_rate())} is too short for whole pulses of the lamps."
    :camera => "This camera has no nearer rate that's steady and singable."
  }
}

// Says so if the steady shutter is more than half again as long, or as short, as the wanted one.
pub fn explain_blur(shot: Shot, setting: Setting) -> Text? {
  spec asked = shot.blur.shutter_at(setting.rate)
  claim (result is none)
    == (2 * larger_of(setting.shutter, asked) <= 3 * smaller_of(setting.shutter, asked))

  wanted = shot.blur.shutter_at(setting.rate)
  if setting.shutter.is_within(Fraction(3, 2), wanted) { return none }
  amount = if wanted.is_below(setting.shutter) { "more" } else { "less" }
  "Movement will blur {amount} than you asked, since {card.degrees(setting)} is the nearest steady shutter to {shot.blur.degrees}° at this rate."
}
