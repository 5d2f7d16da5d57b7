// What the words on a set card have to say, to a crew that reads them. This is only for claims.
import ./card { Entry }
import ./cues { is_nearest_millisecond, true_start }
import ./fraction { Fraction, whole }
import ./reading {
  between, is_exact, is_marked, is_nearest, is_rounded, is_rounded_up, read_decimal, read_duration,
}
import ./setting { Setting }
import ./shot { Shot }

pub spec fn gives_rate(text: [u8], rate: Fraction) -> Bool {
  is_rounded(between(text, "", " fps"), rate, 3)
}

pub spec fn gives_time(text: [u8], shutter: Fraction) -> Bool {
  is_exact(between(text, "", " s"), shutter)
}

pub spec fn gives_angle(text: [u8], setting: Setting) -> Bool {
  is_marked(between(text, "", "°"), setting.angle(), 1)
}

pub spec fn gives_duration(text: [u8], seconds: Fraction) -> Bool {
  read_duration(text) is some(shown) and is_nearest(shown, seconds, 1)
}

pub spec fn states_rate(entry: Entry, setting: Setting) -> Bool {
  entry.label == "Camera speed"
    and gives_rate(entry.figure, setting.rate)
    and gives_rate(between(entry.detail, "for a ", " video"), setting.final_rate)
}

pub spec fn states_shutter(entry: Entry, shot: Shot, setting: Setting) -> Bool {
  if entry.label != "Shutter" { return false }
  if shot.camera.shutter_control == :angles {
    return gives_angle(entry.figure, setting)
      and gives_time(between(entry.detail, "a time of ", ""), setting.shutter)
  }

  gives_time(entry.figure, setting.shutter)
    and if setting.shutter.top == 1 {
      gives_angle(between(entry.detail, "an angle of ", ""), setting)
    } else {
      any dial: Text {
        any angle: Text {
          entry.detail == "1/{dial} on the dial, an angle of {angle}"
            and is_marked(dial, whole(1).over(setting.shutter), 3)
            and gives_angle(angle, setting)
        }
      }
    }
}

pub spec fn states_playback(entry: Entry, setting: Setting) -> Bool {
  entry.label == "Song playback"
    and is_exact(between(entry.figure, "", "×"), setting.speed)
    and is_marked(
      between(entry.detail, "", "% of normal speed"),
      setting.speed.times(whole(100)),
      4,
    )
}

// The figure in stops is a logarithm, which is only tested.
pub spec fn states_light(entry: Entry, setting: Setting) -> Bool {
  entry.label == "Light lost"
    and is_marked(
      between(entry.detail, "needs ", "× a normal shot's light"),
      setting.light_needed(),
      2,
    )
}

pub spec fn states_take(entry: Entry, shot: Shot, setting: Setting) -> Bool {
  opening = if shot.song.count_in_bars == 0 { "for " } else { "with the count-in, for " }
  entry.label == "Each take"
    and gives_duration(entry.figure, shot.song.take_seconds(setting.speed))
    and gives_duration(between(entry.detail, opening, " on screen"), shot.song.screen_seconds())
}

pub spec fn states_tempo(entry: Entry, shot: Shot, setting: Setting) -> Bool {
  entry.label == "Tempo on set"
    and is_marked(between(entry.figure, "", " BPM"), shot.song.tempo_at(setting.speed), 1)
    and any needed: Text {
      any limit: Text {
        words_pace(entry.detail, needed, limit)
          and is_rounded_up(needed, shot.lyric.pace_at(shot.song, setting.speed), 1)
          and read_decimal(limit) == shot.lyric.singer_pace.units * reading.last_place(1)
      }
    }
}

pub spec fn words_pace(text: Text, needed: Text, limit: Text) -> Bool {
  opaque

  if needed == "1" {
    text == "1 syllable a second; her limit is {limit}"
  } else {
    text == "{needed} syllables a second; her limit is {limit}"
  }
}

// `ticks` is a time as `true_start` gives it.
spec fn gives_clock_time(text: [u8], shot: Shot, ticks: Int) -> Bool {
  reading.read_clock(text) is some(shown)
    and is_nearest_millisecond(shown, ticks, 1000 * shot.song.tempo.units)
}

pub spec fn states_cue(entry: Entry, shot: Shot, setting: Setting) -> Bool {
  start = true_start(shot, shot.start_bar - shot.song.count_in_bars)
  entry.label == "Cue"
    and gives_clock_time(entry.figure, shot, max(0, start))
    and if start >= 0 {
      entry.detail == "where the count-in starts" or entry.detail == "with no count-in"
    } else {
      any wait: Fraction {
        wait.equals(-start * setting.speed.bottom, 1000 * shot.song.tempo.units * setting.speed.top)
          and is_rounded(between(between(entry.detail, "after a wait of ", ""), "", " s"), wait, 3)
      }
    }
}

pub spec fn states_first_bar(entry: Entry, shot: Shot) -> Bool {
  entry.label == "First bar"
    and gives_clock_time(entry.figure, shot, true_start(shot, shot.start_bar))
}

pub spec fn states_out(entry: Entry, shot: Shot) -> Bool {
  entry.label == "Out"
    and gives_clock_time(entry.figure, shot, true_start(shot, shot.start_bar + shot.song.bars))
}
