// The brief's rules, proved from the director's answers all the way to the words on the card.
import ./adviser
import ./camera { Camera, can_expose, can_shoot }
import ./card { Entry }
import ./card_reading { gives_rate }
import ./fixes { Fix }
import ./fraction { Fraction }
import ./joining
import ./lamps
import ./reading { between, last_place, read_decimal, read_fraction }
import ./setting { Setting }
import ./shot { Shot }
import ./shot_list { ShotList }
import ./song

// This covers a rate that the director picked, as well as the best match.
pub proof fn a_crew_can_follow_the_card(shot: Shot) {
  claim if adviser.choose(shot) returns some(setting) {
    if card.entries(shot, setting) returns entries {
      lips_match(shot, entries)
        and she_can_sing(shot, entries)
        and lamps_hold_steady(shot, entries)
        and angle_is_on_the_menu(shot, entries)
    }
  }

  if adviser.choose(shot) returns some(setting) {
    if card.entries(shot, setting) returns entries {
      the_dials_are_sound(shot, setting, entries)
      if shot.camera.shutter_control == :angles {
        the_angle_is_exact(shot.camera, setting, between(entries[1].figure, "", "°"))
      }
    }
  }
}

proof fn the_dials_are_sound(shot: Shot, setting: Setting, entries: [Entry]) {
  require adviser.is_sound(shot, setting), entries.size == 9
  require card_reading.states_rate(entries[0], setting)
  require card_reading.states_shutter(entries[1], shot, setting)
  require card_reading.states_playback(entries[2], setting)
  claim lips_match(shot, entries)
  claim she_can_sing(shot, entries)
  claim lamps_hold_steady(shot, entries)

  (speed, rate, final) = (setting.speed, setting.rate, setting.final_rate)
  prove final.equals(shot.final_rate.frames, shot.final_rate.seconds)
  prove final.bottom * (speed.top * rate.bottom * shot.final_rate.frames)
    == final.bottom * (speed.bottom * rate.top * shot.final_rate.seconds)
}

// The playback is exactly the camera speed that's written, divided by the video's rate.
spec fn lips_match(shot: Shot, entries: [Entry]) -> Bool {
  read_fraction(between(entries[2].figure, "", "×")) is some(speed) and any rate: Fraction {
    can_shoot(shot.camera, rate)
      and gives_rate(entries[0].figure, rate)
      and speed.top * rate.bottom * shot.final_rate.frames
        == speed.bottom * rate.top * shot.final_rate.seconds
  }
}

// At the playback that's written, the line keeps to her pace.
spec fn she_can_sing(shot: Shot, entries: [Entry]) -> Bool {
  lyric = shot.lyric
  read_fraction(between(entries[2].figure, "", "×")) is some(speed)
    and lyric.line.syllables is some(syllables)
    and syllables * shot.song.tempo.units * speed.top
      <= lyric.singer_pace.units * lyric.line.beats * 60 * speed.bottom
}

// The shutter time that's written spans whole pulses of every lamp.
spec fn lamps_hold_steady(shot: Shot, entries: [Entry]) -> Bool {
  written = if shot.camera.shutter_control == :angles {
    between(entries[1].detail, "a time of ", "")
  } else {
    entries[1].figure.bytes
  }

  read_fraction(between(written, "", " s")) is some(time)
    and time.top > 0
    and time.bottom > 0
    and every lamp in shot.lamps { (time.top * lamp.pulses) % time.bottom == 0 }
}

// A camera that's set by angles gets one from its own menu, with nothing lost to rounding.
spec fn angle_is_on_the_menu(shot: Shot, entries: [Entry]) -> Bool {
  shot.camera.shutter_control != :angles or any angle in shot.camera.angles {
    read_decimal(between(entries[1].figure, "", "°")) == angle.degrees.units * last_place(1)
  }
}

proof fn the_angle_is_exact(gear: Camera, setting: Setting, text: [u8]) {
  require gear.shutter_control == :angles, can_expose(gear, setting.rate, setting.shutter)
  require can_shoot(gear, setting.rate)
  require setting.angle() returns _, reading.is_marked(text, setting.angle(), 1)
  claim any angle in gear.angles { read_decimal(text) == angle.degrees.units * last_place(1) }

  prove setting.rate.top <= 240_000 and setting.rate.bottom <= 1001
  prove every angle in gear.angles {
    if angle.seconds_at(setting.rate) == setting.shutter {
      read_decimal(text) == angle.degrees.units * last_place(1)
    }
  } by {
    tenths_are_written_exactly(
      text,
      setting.shutter,
      setting.rate,
      setting.angle(),
      angle.degrees.units,
    )
  }
}

proof fn tenths_are_written_exactly(
  text: [u8],
  shutter: Fraction,
  rate: Fraction,
  degrees: Fraction,
  tenths: Int,
) {
  require shutter.top * (3600 * rate.top) == tenths * rate.bottom * shutter.bottom
  require degrees.equals(360 * shutter.top * rate.top, shutter.bottom * rate.bottom)
  require reading.is_marked(text, degrees, 1)
  claim read_decimal(text) == tenths * last_place(1)

  prove (shutter.bottom * rate.bottom) * (10 * degrees.top)
    == (shutter.bottom * rate.bottom) * (tenths * degrees.bottom)
  prove 10 * degrees.top == tenths * degrees.bottom
}

// Whatever else has been answered or picked, a line with no count has no card and no other rate.
pub proof fn an_uncounted_line_gets_no_advice(shot: Shot) {
  claim if shot.lyric.line.syllables is none {
    (if adviser.choose(shot) returns chosen { chosen is none })
      and (if adviser.nearest_first(shot) returns others { others.is_empty() })
  }
}

// A suggested change of lamps leaves every other shot as it was, and one of the camera changes only
// their camera.
pub proof fn a_change_reaches_no_further(list: ShotList, open: Int, other: Int, fix: Fix) {
  require 0 <= open < list.shots.size, 0 <= other < list.shots.size, other != open
  claim if fix.applied_to(list.shot(open)) returns fixed {
    if list.with_shot(open, fixed) returns after {
      after.shot(other) == Shot { ..list.shot(other), camera: fixed.camera }
        and (fix is not :replace_lamps(_) or after.shot(other) == list.shot(other))
    }
  }
}

// A joined shot's card never outruns her on either shot's line, or flickers under either's lamps.
pub proof fn a_joined_card_suits_both(list: ShotList, at: Int, part: Int) {
  require 0 <= at <= part <= at + 1, part < list.shots.size
  claim if joining.join_next(list, at) returns after {
    if adviser.choose(after.shot(at)) returns some(setting) {
      song.keeps_to_pace(list.shot(part).lyric, list.shot(part).song, setting.speed)
        and lamps.spans_whole_pulses(list.shot(part).lamps, setting.shutter)
    }
  }

  if joining.join_next(list, at) returns after {
    if adviser.choose(after.shot(at)) returns some(setting) {
      (both, alone) = (after.shot(at), list.shot(part))
      prove every lamp in alone.lamps { both.lamps.has(lamp) }
      a_slower_line_keeps_to_pace(both, alone, setting.speed)
    }
  }
}

proof fn a_slower_line_keeps_to_pace(fast: Shot, slow: Shot, speed: Fraction) {
  require fast.song.tempo == slow.song.tempo, fast.lyric.singer_pace == slow.lyric.singer_pace
  require fast.lyric.line.syllables is some(more)
    and slow.lyric.line.syllables is some(fewer)
    and more * slow.lyric.line.beats >= fewer * fast.lyric.line.beats
  require song.keeps_to_pace(fast.lyric, fast.song, speed)
  claim song.keeps_to_pace(slow.lyric, slow.song, speed)
}

// A line looks as if it's within her limit just when it is, however it's rounded.
pub proof fn a_pace_looks_as_it_is(shot: Shot, speed: Fraction) {
  claim if card.pace(shot, speed) returns pace {
    if card.pace_limit(shot) returns limit {
      read_decimal(pace) is some(needed)
        and read_decimal(limit) is some(most)
        and (needed <= most) == song.keeps_to_pace(shot.lyric, shot.song, speed)
    }
  }

  if card.pace(shot, speed) returns pace {
    (lyric, exact) = (shot.lyric, shot.lyric.pace_at(shot.song, speed))
    rounding_up_keeps_order(read_decimal(pace) else 0, exact, lyric.singer_pace.units)
    fraction.reducing_keeps_order(
      exact,
      lyric.line.count() * shot.song.tempo.units * speed.top,
      lyric.line.beats * 600 * speed.bottom,
      Fraction(lyric.singer_pace.units, 10),
      lyric.singer_pace.units,
      10,
    )
  }
}

proof fn rounding_up_keeps_order(shown: Int, exact: Fraction, tenths: Int) {
  require shown % 1000 == 0,
    (shown - 1000) * exact.bottom < 10_000 * exact.top <= shown * exact.bottom
  claim (shown <= tenths * 1000) == (10 * exact.top <= tenths * exact.bottom)
}
