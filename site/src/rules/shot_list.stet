// The shots of one video, in the director's order. What they share is kept once, and each is put
// together as a whole Shot to be advised, so that the adviser never sees another.
import format { Flat }
import json { Json }
import unicode
import ./camera { Camera }
import ./fraction { Fraction }
import ./lamps { Lamp }
import ./line { Line }
import ./shot { Blur, Feel, FinalRate, Name, Shot, Takes }
import ./song { BarOneTime, Bars, BeatsPerBar, CountInBars, Lyric, Pace, Song, StartBar, Tempo }

pub const most_shots = 30

// It tells a shot from the others of its list, wherever it's moved.
pub type ShotId = Int where 0 <= it < most_shots

pub data Shared {
  final_rate: FinalRate,
  tempo: Tempo,
  beats_per_bar: BeatsPerBar,
  singer_pace: Pace,
  camera: Camera,
  bar_one_at: BarOneTime,
}

// The answers that a shot doesn't share. Saved lists and links have the line's fields among its
// own, which is what Flat does, and `line.value` is the Line.
pub data Own {
  key id: ShotId,
  name: Name,
  start_bar: StartBar,
  takes: Takes,
  feel: Feel,
  blur: Blur,
  bars: Bars,
  count_in_bars: CountInBars,
  line: Flat<Line>,
  lamps: List<Lamp>,
  picked_rate: Fraction?,
}

// A rate that was picked for one feel would hide the best match for the next.
pub fn Own.set_feel(edit self, feel: Feel) {
  claim self == Own { ..old self, feel, picked_rate: none }

  @feel = feel
  @picked_rate = none
}

pub type Shots = List<Own> where 1 <= it.size <= most_shots and have_distinct_ids(it)

fn have_distinct_ids(shots: [Own]) -> Bool {
  shots.all(own => shots.count(other => other.id == own.id) == 1)
}

pub data ShotList is Json { shared: Shared, shots: Shots }

pub fn whole_shot(shared: Shared, own: Own) -> Shot {
  claim shared_part(result) == shared and own_part(result, own.id) == own

  Shot {
    feel: own.feel,
    blur: own.blur,
    final_rate: shared.final_rate,
    song: Song {
      tempo: shared.tempo,
      beats_per_bar: shared.beats_per_bar,
      bars: own.bars,
      count_in_bars: own.count_in_bars,
    },
    lyric: Lyric { line: own.line.value, singer_pace: shared.singer_pace },
    camera: shared.camera,
    lamps: own.lamps,
    picked_rate: own.picked_rate,
    bar_one_at: shared.bar_one_at,
    start_bar: own.start_bar,
    name: own.name,
    takes: own.takes,
  }
}

fn shared_part(shot: Shot) -> Shared {
  Shared {
    final_rate: shot.final_rate,
    tempo: shot.song.tempo,
    beats_per_bar: shot.song.beats_per_bar,
    singer_pace: shot.lyric.singer_pace,
    camera: shot.camera,
    bar_one_at: shot.bar_one_at,
  }
}

fn own_part(shot: Shot, id: ShotId) -> Own {
  Own {
    id,
    name: shot.name,
    start_bar: shot.start_bar,
    takes: shot.takes,
    feel: shot.feel,
    blur: shot.blur,
    bars: shot.song.bars,
    count_in_bars: shot.song.count_in_bars,
    line: Flat(shot.lyric.line),
    lamps: shot.lamps,
    picked_rate: shot.picked_rate,
  }
}

pub fn list_of_one(shot: Shot) -> ShotList {
  claim result.shots.size == 1 and result.shot(0) == shot

  ShotList { shared: shared_part(shot), shots: [own_part(shot, 0)] }
}

pub fn ShotList.shot(self, at: Int) -> Shot { whole_shot(@shared, @shots[at]) }

pub fn ShotList.place_of(self, id: ShotId) -> Int {
  @shots.find_where(own => own.id == id) else panic("the list has no such shot")
}

pub fn ShotList.title(self, at: Int) -> Text {
  name = unicode.trim(@shots[at].name)
  if name.is_empty() { "Shot {at + 1}" } else { name }
}

pub fn ShotList.noun(self) -> Str {
  if @shots.size == 1 { "shot" } else { "list" }
}

pub fn ShotList.is_full(self) -> Bool { @shots.size == most_shots }

pub fn ShotList.add_after(edit self, at: Int) {
  require 0 <= at < @shots.size, not @is_full()
  spec before = old @shots[at]
  claim @shared == old @shared
  claim @shots == old @shots[..=at] + [@shots[at + 1]] + old @shots[at + 1..]
  claim @shots[at + 1] is Own { name: "", picked_rate: none, .. }
  claim @shots[at + 1].line.value is Line { words: "", syllables: none, held_count: none, .. }
  claim @shots[at + 1].start_bar == min(before.start_bar + before.bars, 999)
  claim @shots[at + 1].line.value.beats == @shared.beats_per_bar
  claim @shots[at + 1].feel == before.feel and @shots[at + 1].blur == before.blur
  claim @shots[at + 1].lamps == before.lamps and @shots[at + 1].takes == before.takes
  claim @shots[at + 1].bars == before.bars and @shots[at + 1].count_in_bars == before.count_in_bars

  var id = 0
  while @shots.any(own => own.id == id) { id += 1 }
  added = Own {
    ..@shots[at],
    id,
    name: "",
    start_bar: min(@shots[at].start_bar + @shots[at].bars, 999),
    line: Flat(Line { words: "", syllables: none, beats: @shared.beats_per_bar }),
    picked_rate: none,
  }

  @shots = @shots[..=at] + [added] + @shots[at + 1..]
}

pub fn ShotList.remove(edit self, at: Int) {
  require 0 <= at < @shots.size, @shots.size > 1
  claim @shared == old @shared and @shots == old @shots[..at] + old @shots[at + 1..]

  @shots = @shots[..at] + @shots[at + 1..]
}

pub fn ShotList.move(edit self, from: Int, to: Int) {
  require 0 <= from < @shots.size, 0 <= to < @shots.size
  claim @shared == old @shared and @shots[to] == old @shots[from]
  claim @shots[..to] + @shots[to + 1..] == old @shots[..from] + old @shots[from + 1..]

  others = @shots[..from] + @shots[from + 1..]
  @shots = others[..to] + [copy @shots[from]] + others[to..]
}

// The list in which this takes the place of a shot, and gives its shared answers to them all.
pub fn ShotList.with_shot(self, at: Int, shot: Shot) -> ShotList {
  require 0 <= at < @shots.size
  claim result.shots.size == @shots.size and result.shot(at) == shot
  claim every other in 0..@shots.size { other == at or result.shots[other] == @shots[other] }

  ShotList {
    shared: shared_part(shot),
    shots: @shots[..at] + [own_part(shot, @shots[at].id)] + @shots[at + 1..],
  }
}
