import ./fraction { whole }
import ./lamps { LampKind }
import ./line { Line }

test "a list of one holds just that shot" (shot: Shot) { expect list_of_one(shot).shot(0) == shot }

test "a new shot takes its look from the one before, and starts where that ends" {
  (start_bar, next_bar) = each((17, 22), (993, 998), (994, 999), (999, 999))
  first = Shot {
    feel: :weightless,
    blur: :crisp,
    song: Song { tempo: 90, beats_per_bar: 3, bars: 5, count_in_bars: 1 },
    lamps: [Lamp(LampKind.video_wall)],
    picked_rate: whole(60),
    start_bar,
    name: "Verse",
    takes: 7,
  }

  var list = list_of_one(first)
  list.add_after(0)
  expect list.shot(0) == first
    and list.shot(1) == Shot {
      ..first,
      lyric: Lyric { line: Line { words: "", syllables: none, beats: 3 }, singer_pace: 7 },
      picked_rate: none,
      start_bar: next_bar,
      name: "",
    }
}

test "a shot with no name, or a blank one, goes by its place" {
  var list = list_of_one(Shot { name: each("", " \u{3000}") })
  list.add_after(0)
  list.shots[1].name = " Chorus "
  expect list.title(0) == "Shot 1" and list.title(1) == "Chorus"
  list.move(1, 0)
  expect list.title(0) == "Chorus" and list.title(1) == "Shot 2"
}

test "a full list has room again once any shot is removed" {
  var list = list_of_one(Shot {})
  for _ in 1..30 { list.add_after(0) }
  expect list.is_full()
  list.remove(each(0, 13, 29))
  expect not list.is_full()
  list.add_after(28)
  expect list.is_full()
}

test "a list that's empty, or has one shot twice, can't be read" {
  list = list_of_one(Shot {})
  (before, some(rest)) = json.encode(list).cut_text(`"shots":[`) else panic("it has no shots")
  own = rest.strip_suffix("]\}") else panic("the shots aren't last")
  expect json.try_decode<ShotList>("{before}\"shots\":[{own}]\}") == list
  expect json.try_decode<ShotList>("{before}\"shots\":[{each("", "{own},{own}")}]\}") is none
}
