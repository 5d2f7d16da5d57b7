// The figures on a set card, in words.
import ./card_reading
import ./cues { Cues, Ticks }
import ./fraction { Fraction, whole }
import ./reading { is_rounded, is_rounded_up, read_decimal }
import ./setting { Setting }
import ./shot { Shot }

pub data Entry { key label: Text, figure: Text, detail: Text }

// The first three are what the crew sets, the next three are what follows from them, and the last
// three are times in the recording.
pub fn entries(shot: Shot, setting: Setting) -> List<Entry> {
  claim result.size == 9
  claim card_reading.states_rate(result[0], setting)
  claim card_reading.states_shutter(result[1], shot, setting)
  claim card_reading.states_playback(result[2], setting)
  claim card_reading.states_light(result[3], setting)
  claim card_reading.states_take(result[4], shot, setting)
  claim card_reading.states_tempo(result[5], shot, setting)
  claim card_reading.states_cue(result[6], shot, setting)
  claim card_reading.states_first_bar(result[7], shot)
  claim card_reading.states_out(result[8], shot)

  [
    rate_entry(setting),
    shutter_entry(shot, setting),
    playback_entry(setting),
    light_entry(setting),
    take_entry(shot, setting),
    singer_entry(shot, setting),
    cue_entry(shot, setting),
    first_bar_entry(shot, setting),
    out_entry(shot, setting),
  ]
}

fn rate_entry(setting: Setting) -> Entry {
  claim card_reading.states_rate(result, setting)

  Entry {
    label: "Camera speed",
    figure: fps(setting.rate),
    detail: "for a {fps(setting.final_rate)} video",
  }
}

// The figure is whichever of the time and the angle this camera is set by.
fn shutter_entry(shot: Shot, setting: Setting) -> Entry {
  claim card_reading.states_shutter(result, shot, setting)

  (time, angle) = (shutter_time(setting.shutter), degrees(setting))
  if shot.camera.shutter_control == :angles {
    return Entry { label: "Shutter", figure: angle, detail: "a time of {time}" }
  }

  // A camera shows every time as one over something.
  dial = whole(1).over(setting.shutter).marked_decimal(3)
  reading = if setting.shutter.top == 1 { "" } else { "1/{dial} on the dial, " }
  Entry { label: "Shutter", figure: time, detail: "{reading}an angle of {angle}" }
}

fn playback_entry(setting: Setting) -> Entry {
  claim card_reading.states_playback(result, setting)

  percent = setting.speed.times(whole(100)).marked_decimal(4)
  Entry {
    label: "Song playback",
    figure: "{setting.speed.text()}×",
    detail: "{percent}% of normal speed",
  }
}

fn light_entry(setting: Setting) -> Entry {
  claim card_reading.states_light(result, setting)

  Entry {
    label: "Light lost",
    figure: light_lost(setting),
    detail: "needs {setting.light_needed().marked_decimal(2)}× a normal shot's light",
  }
}

fn take_entry(shot: Shot, setting: Setting) -> Entry {
  claim card_reading.states_take(result, shot, setting)

  count_in = if shot.song.count_in_bars > 0 { "with the count-in, " } else { "" }
  Entry {
    label: "Each take",
    figure: duration(shot.song.take_seconds(setting.speed)),
    detail: "{count_in}for {duration(shot.song.screen_seconds())} on screen",
  }
}

fn singer_entry(shot: Shot, setting: Setting) -> Entry {
  claim card_reading.states_tempo(result, shot, setting)

  (needed, limit) = (pace(shot, setting.speed), pace_limit(shot))
  detail = "{syllables_a_second(needed)}; her limit is {limit}"
  prove card_reading.words_pace(detail, needed, limit)
  Entry {
    label: "Tempo on set",
    figure: "{shot.song.tempo_at(setting.speed).marked_decimal(1)} BPM",
    detail,
  }
}

fn cue_entry(shot: Shot, setting: Setting) -> Entry {
  claim card_reading.states_cue(result, shot, setting)

  times = Cues(shot, setting.speed)
  detail = if times.wait is some(wait) {
    "after a wait of {precise_seconds(wait)}"
  } else if shot.song.count_in_bars == 0 {
    "with no count-in"
  } else {
    "where the count-in starts"
  }

  Entry { label: "Cue", figure: clock_time(times.milliseconds(times.cue)), detail }
}

fn first_bar_entry(shot: Shot, setting: Setting) -> Entry {
  claim card_reading.states_first_bar(result, shot)

  times = Cues(shot, setting.speed)
  Entry {
    label: "First bar",
    figure: clock_time(times.milliseconds(times.first_bar)),
    detail: "where bar {shot.start_bar} starts",
  }
}

fn out_entry(shot: Shot, setting: Setting) -> Entry {
  claim card_reading.states_out(result, shot)

  times = Cues(shot, setting.speed)
  Entry {
    label: "Out",
    figure: clock_time(times.milliseconds(times.out)),
    detail: "where bar {shot.last_bar()} ends",
  }
}

// Writes "1:09.071".
pub fn clock_time(milliseconds: Ticks) -> Text {
  claim reading.read_clock(result) == milliseconds

  (seconds, thousandths) = (milliseconds / 1000, milliseconds % 1000)
  "{seconds / 60}:{(seconds % 60).zero_pad(2)}.{thousandths.zero_pad(3)}"
}

// Writes "2.743 s", always with three places.
fn precise_seconds(seconds: Fraction) -> Text {
  claim is_rounded(reading.between(result, "", " s"), seconds, 3)

  thousandths = seconds.rounded(3)
  "{thousandths / 1000}.{(thousandths % 1000).zero_pad(3)} s"
}

pub fn fps(rate: Fraction) -> Text {
  claim card_reading.gives_rate(result, rate)

  "{rate.decimal(3)} fps"
}

pub fn shutter_time(shutter: Fraction) -> Text {
  claim card_reading.gives_time(result, shutter)

  "{shutter.text()} s"
}

pub fn degrees(setting: Setting) -> Text {
  claim card_reading.gives_angle(result, setting)

  "{setting.angle().marked_decimal(1)}°"
}

pub fn pace(shot: Shot, speed: Fraction) -> Text {
  claim is_rounded_up(result, shot.lyric.pace_at(shot.song, speed), 1)

  shot.lyric.pace_at(shot.song, speed).decimal_rounded_up(1)
}

pub fn syllables_a_second(figure: Str) -> Text {
  if figure == "1" { "1 syllable a second" } else { "{figure} syllables a second" }
}

pub fn pace_limit(shot: Shot) -> Text {
  claim read_decimal(result) == shot.lyric.singer_pace.units * reading.last_place(1)

  Fraction(shot.lyric.singer_pace.units, 10).decimal(1)
}

pub fn light_lost(setting: Setting) -> Text {
  tenths = (setting.stops_lost() * 10.0).round().to_int_clamped()
  if tenths == 0 { return "None" }
  stops = if tenths.abs() == 10 {
    "1 stop"
  } else {
    "{Fraction(tenths.abs(), 10).decimal(1)} stops"
  }

  if tenths > 0 { stops } else { "Gains {stops}" }
}

pub fn duration(seconds: Fraction) -> Text {
  claim card_reading.gives_duration(result, seconds)

  tenths_of_seconds(seconds.rounded(1))
}

// Writes a time that isn't nothing, once it has been rounded.
pub fn tenths_of_seconds(tenths: Int) -> Text {
  require tenths >= 0
  claim reading.read_duration(result) == tenths * reading.last_place(1)

  if tenths == 0 { return "under 0.1 s" }
  proof reading.reads_minutes_and_seconds(tenths / 600, tenths % 600 / 10, tenths % 10)
  rest = "{tenths % 600 / 10}.{tenths % 10} s"
  if tenths < 600 { rest } else { "{tenths / 600} min {rest}" }
}

// What the card was worked out for, so that the crew can see if the set no longer matches it.
pub fn conditions(shot: Shot) -> Text {
  song = shot.song
  lights = if shot.lamps.is_empty() {
    "none"
  } else {
    shot.lamps.map(lamp => lamp.label()).join(", ")
  }

  "For {song.bars.with_noun("bar", "bars")} at {song.tempo_at(whole(1)).decimal(1)} BPM, after {song.count_in_bars.with_noun("bar", "bars")} of count-in. Lamps that pulse: {lights}."
}

// For the shot's row in the list, four of the card's own figures. So its shutter is a time or an
// angle, whichever the camera is set by.
pub fn summary_parts(shot: Shot, setting: Setting) -> List<Text> {
  [
    rate_entry(setting).figure,
    shutter_entry(shot, setting).figure,
    "song at {playback_entry(setting).figure}",
    "cue {cue_entry(shot, setting).figure}",
  ]
}

// For the bar that stays in sight on a phone. Unlike the row's summary, it has no cue, and its
// shutter is always a time, even for a camera that's set by angles.
pub fn verdict(setting: Setting) -> Text {
  "{fps(setting.rate)} · {shutter_time(setting.shutter)} · song at {setting.speed.text()}×"
}

// The whole card, for a message or a call sheet.
pub fn plain_text(shot: Shot, setting: Setting) -> Text {
  lines = entries(shot, setting).map(entry => "{entry.label}: {entry.figure} ({entry.detail})")
  "{lines.join("\n")}\n{conditions(shot)}"
}
