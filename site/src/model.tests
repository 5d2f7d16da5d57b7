// A slow, plain adviser, written from the brief and the README. It tries every rate with every
// shutter, and writes its own figures. It takes only a shot's answers from the real code, and gets
// the menus' values from their names.
import ./rules/lamps { Lamp }
import ./rules/shot { Shot }

pub data Ratio { top: Int, bottom: Int }

fn ratio(top: Int, bottom: Int) -> Ratio {
  Ratio { top: top / top.gcd(bottom), bottom: bottom / top.gcd(bottom) }
}

fn Ratio.times(self, top: Int, bottom: Int) -> Ratio { ratio(@top * top, @bottom * bottom) }

fn Ratio.over(self, other: Ratio) -> Ratio { @times(other.bottom, other.top) }

fn Ratio.value(self) -> F64 { F64(@top) / F64(@bottom) }

// Ratios that are equal have the same lowest terms, so they tie exactly.
fn Ratio.distance_to(self, other: Ratio) -> F64 {
  max(@over(other).value(), other.over(self).value())
}

// "fps_23_976" is 23.976.
fn number_in(name: Str, prefix: Str) -> F64 {
  name.replace(prefix, "").replace("_", ".").to_float() else panic("{name} has no number")
}

fn rate_named(name: Str) -> Ratio {
  written = number_in(name, "fps_")
  nearest = written.round().to_int_clamped()
  if F64(nearest) == written { ratio(nearest, 1) } else { ratio(nearest * 1000, 1001) }
}

fn wanted_speed(shot: Shot) -> Ratio {
  match shot.feel {
    :breath => ratio(5, 4)
    :graceful => ratio(3, 2)
    :drifting => ratio(2, 1)
    :underwater => ratio(3, 1)
    :weightless => ratio(4, 1)
    :suspended => ratio(6, 1)
  }
}

fn wanted_shutter(shot: Shot, rate: Ratio) -> Ratio {
  share = match shot.blur {
    :crisp => ratio(1, 4)
    :natural => ratio(1, 2)
    :smeared => ratio(1, 1)
  }

  share.over(rate)
}

pub data Plan { rate: Ratio, shutter: Ratio, speed: Ratio }

fn speed_at(shot: Shot, rate: Ratio) -> Ratio { rate.over(rate_named(shot.final_rate.name)) }

fn is_slow_motion(shot: Shot, rate: Ratio) -> Bool { speed_at(shot, rate).value() >= 1.1 }

fn slow_motion_rates(shot: Shot) -> List<Ratio> {
  var rates = List<Ratio>()
  if shot.camera.rate_control == :any_whole {
    rates = List.filled_by(shot.camera.top_rate, at => ratio(at + 1, 1))
  }

  for rate in shot.camera.rates {
    if shot.camera.rate_control == :listed and not rates.has(rate_named(rate.name)) {
      rates.push(rate_named(rate.name))
    }
  }

  rates.sort_with((a, b) => a.value() < b.value())
  rates.filter(rate => is_slow_motion(shot, rate))
}

// Each whole number of the first lamp's pulses that fits in a frame.
fn free_times(shot: Shot, rate: Ratio) -> List<Ratio> {
  lamp = shot.lamps.first() else return [wanted_shutter(shot, rate)]
  List.filled_by(lamp.pulses * rate.bottom / rate.top, at => ratio(at + 1, lamp.pulses))
}

fn camera_times(shot: Shot, rate: Ratio) -> List<Ratio> {
  match shot.camera.shutter_control {
    :times =>
      shot.camera.times.map(time => ratio(1, number_in(time.name, "one_over_").to_int_clamped()))
    :angles => shot.camera.angles.map(angle => {
      ratio((number_in(angle.name, "degrees_") * 10.0).round().to_int_clamped(), 3600).over(rate)
    })
    :any_time => free_times(shot, rate)
  }
}

fn is_steady(shot: Shot, rate: Ratio, time: Ratio) -> Bool {
  time.times(rate.top, rate.bottom).value() <= 1.0
    and shot.lamps.all(lamp => time.times(lamp.pulses, 1).bottom == 1)
}

fn steady_plans(shot: Shot) -> List<Plan> {
  slow_motion_rates(shot).filter_map(rate => {
    var times = camera_times(shot, rate).filter(time => is_steady(shot, rate, time))
    wanted = wanted_shutter(shot, rate)
    times.sort_with(
      (a, b) => (a.distance_to(wanted), a.value()) < (b.distance_to(wanted), b.value())
    )
    Plan { rate, shutter: try times.first(), speed: speed_at(shot, rate) }
  })
}

fn beats_a_minute(shot: Shot, speed: Ratio) -> Ratio { speed.times(shot.song.tempo.units, 10) }

fn syllables_a_second(shot: Shot, speed: Ratio) -> Ratio {
  syllables = shot.lyric.line.syllables else panic("a line with no count has no plans")
  beats_a_minute(shot, speed).times(syllables, 60 * shot.lyric.line.beats)
}

// The plans that work, with the nearest to the feel first.
pub fn plans(shot: Shot) -> List<Plan> {
  if shot.lyric.line.syllables is none { return [] }
  var found = steady_plans(shot).filter(plan => {
    syllables_a_second(shot, plan.speed).times(10, shot.lyric.singer_pace.units).value() <= 1.0
  })

  wanted = wanted_speed(shot)
  found.sort_with((a, b) => a.speed.distance_to(wanted) < b.speed.distance_to(wanted))
  found
}

pub fn advice(shot: Shot) -> Plan? {
  found = plans(shot)
  picked = shot.picked_rate.map(rate => ratio(rate.top, rate.bottom))
  found.first_where(plan => plan.rate == picked) else try found.first()
}

// The answer in one line.
pub fn verdict(shot: Shot) -> Text {
  if advice(shot) is some(plan) {
    return "{rounded(plan.rate, 3)} fps · {exact(plan.shutter)} s · song at {exact(plan.speed)}×"
  }

  if not steady_plans(shot).is_empty() {
    if shot.lyric.line.syllables is not none { return "The lyric is too fast to sing" }
    if shot.lyric.line.words.trim() == "" { return "What's the fastest line?" }
    return "How many syllables are in the line?"
  }

  if slow_motion_rates(shot).any(rate => could_be_steady(shot, rate)) {
    return "The camera's shutter must change"
  }

  slowest = rate_named(shot.final_rate.name).times(11, 10)
  if could_be_steady(shot, slowest) {
    "The camera's frame rates must change"
  } else {
    "The lamps must change"
  }
}

// What a shot's row in the list says, after its name and its bars.
pub fn summary(shot: Shot) -> Text {
  plan = advice(shot) else return verdict(shot)
  (dial, at) = (shutter(shot, plan), cue(shot, plan))
  "{rounded(plan.rate, 3)} fps · {dial.cut_text(" (").0} · song at {exact(plan.speed)}× · cue {at.cut(' ').0}"
}

// This adds floats, and takes a sum that's all but a tie for one.
pub fn total(shots: [Shot]) -> Text {
  var seconds = 0.0, left_out = 0
  for shot in shots {
    if advice(shot) is some(plan) {
      beats = shot.takes * (shot.song.count_in_bars + shot.song.bars) * shot.song.beats_per_bar
      seconds += F64(beats) * 60.0 / beats_a_minute(shot, plan.speed).value()
    } else {
      left_out += 1
    }
  }

  tenths = (seconds * 10.0 + 0.500_000_001).floor().to_int_clamped()
  time = if seconds == 0.0 { "0.0 s" } else { minutes_and_seconds(tenths) }
  "The camera rolls for {time} in all." + match left_out {
    0 => ""
    1 => " That leaves out 1 shot with no card."
    else => " That leaves out {left_out} shots with no card."
  }
}

fn could_be_steady(shot: Shot, rate: Ratio) -> Bool {
  free_times(shot, rate).any(time => is_steady(shot, rate, time))
}

table progress(answer: Str) -> Int {
  "The lamps must change"                => 0
  "The camera's frame rates must change" => 1
  "The camera's shutter must change"     => 2
  "What's the fastest line?"             => 3
  "How many syllables are in the line?" or "The lyric is too fast to sing" => 3
  else                                   => 4
}

// The lamps that are left by each of the smallest replacements that get the shot further. It tries
// every set of lamps, and those that replace earlier ones come first.
pub fn best_lamps_left(shot: Shot) -> List<List<Lamp>> {
  var choices: List<List<Lamp>> = [[]]
  for lamp in shot.lamps {
    choices = choices.flat_map(left => [copy left, left + [lamp]])
  }

  before = progress(verdict(shot))
  helpful = choices.filter(left => progress(verdict(Shot { ..shot, lamps: left })) > before)
  helpful.filter(left => helpful.all(other => other.size <= left.size))
}

// Each entry of the card, as it's copied.
pub fn card(shot: Shot, plan: Plan) -> List<Text> {
  (song, speed) = (shot.song, plan.speed)
  count_in = if song.count_in_bars == 0 { "" } else { "with the count-in, " }
  on_screen = length_of(shot, song.bars, ratio(1, 1))
  syllables = if pace(shot, plan) == "1" { "syllable" } else { "syllables" }
  limit = rounded(ratio(shot.lyric.singer_pace.units, 10), 1)
  [
    "Camera speed: {rounded(plan.rate, 3)} fps (for a {number_in(shot.final_rate.name, "fps_")} fps video)",
    "Shutter: {shutter(shot, plan)}",
    "Song playback: {exact(speed)}× ({marked(speed.times(100, 1), 4)}% of normal speed)",
    "Light lost: {stops(shot, plan)} (needs {marked(light(shot, plan), 2)}× a normal shot's light)",
    "Each take: {take_length(shot, plan)} ({count_in}for {on_screen} on screen)",
    "Tempo on set: {marked(beats_a_minute(shot, speed), 1)} BPM ({pace(shot, plan)} {syllables} a second; her limit is {limit})",
    "Cue: {cue(shot, plan)}",
    "First bar: {clock(seconds_to(shot, shot.start_bar))} (where bar {shot.start_bar} starts)",
    "Out: {clock(seconds_to(shot, last_bar(shot) + 1))} (where bar {last_bar(shot)} ends)",
  ]
}

fn last_bar(shot: Shot) -> Int { shot.start_bar - 1 + shot.song.bars }

fn Ratio.plus(self, other: Ratio) -> Ratio {
  ratio(@top * other.bottom + other.top * @bottom, @bottom * other.bottom)
}

// From the start of the recording to the start of a bar, which is negative if the bar comes first.
fn seconds_to(shot: Shot, bar: Int) -> Ratio {
  beat = ratio(60, 1).over(beats_a_minute(shot, ratio(1, 1)))
  ratio(shot.bar_one_at.units, 1000).plus(beat.times((bar - 1) * shot.song.beats_per_bar, 1))
}

fn cue(shot: Shot, plan: Plan) -> Text {
  start = seconds_to(shot, shot.start_bar - shot.song.count_in_bars)
  if start.top < 0 {
    wait = nearest_whole(start.times(-1000, 1).over(plan.speed))
    return "0:00.000 (after a wait of {(F64(wait) / 1000.0).to_fixed(3)} s)"
  }

  if shot.song.count_in_bars == 0 { return "{clock(start)} (with no count-in)" }
  "{clock(start)} (where the count-in starts)"
}

fn clock(seconds: Ratio) -> Text {
  milliseconds = nearest_whole(seconds.times(1000, 1))
  rest = (F64(milliseconds % 60_000) / 1000.0).to_fixed(3)
  "{milliseconds / 60_000}:{rest.pad_start(6, fill: '0')}"
}

// The cells of a plan's row in the table.
pub fn row(shot: Shot, plan: Plan) -> List<Text> {
  [
    "{rounded(plan.rate, 3)} fps",
    "{exact(plan.shutter)} s · {angle(plan)}",
    "{exact(plan.speed)}×",
    stops(shot, plan),
    pace(shot, plan),
    take_length(shot, plan),
  ]
}

fn shutter(shot: Shot, plan: Plan) -> Text {
  time = "{exact(plan.shutter)} s"
  if shot.camera.shutter_control == :angles { return "{angle(plan)} (a time of {time})" }
  if plan.shutter.top == 1 { return "{time} (an angle of {angle(plan)})" }
  "{time} (1/{marked(ratio(1, 1).over(plan.shutter), 3)} on the dial, an angle of {angle(plan)})"
}

fn angle(plan: Plan) -> Text {
  "{marked(plan.shutter.times(360 * plan.rate.top, plan.rate.bottom), 1)}°"
}

fn light(shot: Shot, plan: Plan) -> Ratio {
  half_a_frame = ratio(1, 2).over(rate_named(shot.final_rate.name))
  half_a_frame.over(plan.shutter)
}

// Each stop doubles the light. This counts up in tenths of one, and takes no logarithm.
fn stops(shot: Shot, plan: Plan) -> Text {
  var tenths = -200
  while 2.0.pow((F64(tenths) + 0.5) / 10.0) < light(shot, plan).value() { tenths += 1 }
  if tenths == 0 { return "None" }
  amount = "{point(tenths.abs(), 1)} {if tenths.abs() == 10 { "stop" } else { "stops" }}"
  if tenths < 0 { "Gains {amount}" } else { amount }
}

fn pace(shot: Shot, plan: Plan) -> Text {
  needed = syllables_a_second(shot, plan.speed)
  point((10 * needed.top).ceil_div(needed.bottom), 1)
}

fn take_length(shot: Shot, plan: Plan) -> Text {
  length_of(shot, shot.song.count_in_bars + shot.song.bars, plan.speed)
}

fn length_of(shot: Shot, bars: Int, speed: Ratio) -> Text {
  tenths =
    nearest_whole(ratio(600 * bars * shot.song.beats_per_bar, 1).over(beats_a_minute(shot, speed)))
  minutes_and_seconds(tenths)
}

fn minutes_and_seconds(tenths: Int) -> Text {
  if tenths == 0 { return "under 0.1 s" }
  seconds = "{(F64(tenths % 600) / 10.0).to_fixed(1)} s"
  if tenths >= 600 { "{tenths / 600} min {seconds}" } else { seconds }
}

fn exact(number: Ratio) -> Text {
  if number.bottom == 1 { "{number.top}" } else { "{number.top}/{number.bottom}" }
}

fn nearest_whole(number: Ratio) -> Int {
  number.top / number.bottom + Int(2 * (number.top % number.bottom) >= number.bottom)
}

fn rounded(number: Ratio, places: Int) -> Text {
  point(nearest_whole(number.times(10.pow(places), 1)), places)
}

fn marked(number: Ratio, places: Int) -> Text {
  if number.times(10.pow(places), 1).bottom == 1 {
    rounded(number, places)
  } else {
    "≈{rounded(number, places)}"
  }
}

// Puts a point before the last so many digits, and drops the zeros at the end.
fn point(units: Int, places: Int) -> Text {
  digits = units.zero_pad(places + 1)
  var text = "{digits[..digits.size - places]}.{digits[digits.size - places..]}"
  while text.ends_with("0") { text.truncate(text.size - 1) }
  text.strip_suffix(".") else text
}
