import json
import random
import test_tabs { BrowserTab, css, open_tab }
import ../helpers {
  address_of_list, chorus_row, cue_times, dials, earlier_shots, make_chorus, move_up, open_title,
  open_verse, open_verse_and_chorus, rows, shot_count, total, verse_row,
}
import ../likely { likely_list }
import ../model
import ../rules/shot { Blur, Feel }
import ../rules/shot_list { ShotList }

with test_tabs

const ballad_row = "Shot 1 | bars 1 to 8 | 50 fps · 1/100 s · song at 25/12× · cue 0:00.000"

test "the Ballad is a list of one, which can't be removed" {
  tab = open_tab("/")
  expect rows(tab) == [ballad_row] and tab.is_disabled("Remove Shot 1")
  expect total(tab) == "The camera rolls for 41.1 s in all."
}

test "the number of shots is beside the heading, and counts those with no card" {
  tab = open_tab("/")
  expect shot_count(tab) == "1 shot"
  for _ in 1..10 { tab.click("Add a shot") }
  expect shot_count(tab) == "10 shots"
  tab.click("Remove Shot 4")
  expect shot_count(tab) == "9 shots"
}

test "a new shot has no card until it has a line, and leaves the one before as it was" {
  tab = open_verse()
  tab.click("Add a shot")
  expect rows(tab) == [verse_row, "Shot 2 | bars 25 to 32 | What's the fastest line?"]
  expect open_title(tab) == "Shot 2" and dials(tab).is_empty()
  expect total(tab) == "The camera rolls for 41.1 s in all. That leaves out 1 shot with no card."
  make_chorus(tab)
  expect tab.value("Its syllables") == "5"
  expect dials(tab) == ["100 fps", "1/100 s", "25/6×"]
  expect cue_times(tab) == ["1:03.357", "1:09.071", "1:20.500"]
  expect rows(tab) == [verse_row, chorus_row]
  expect total(tab) == "The camera rolls for 1 min 1.7 s in all."
  tab.click("Open Verse")
  expect tab.value("The fastest line") == "I keep falling through the light"
  expect tab.value("Takes") == "3" and cue_times(tab) == ["0:40.500", "0:46.214", "1:09.071"]
  expect tab.has_text(css(".preview"), "She races through the song at 25/12×")
  tab.click("Add a shot")
  expect tab.texts(css(".opener b")) == ["Verse", "Shot 2", "Chorus"]
}

test "a new shot's line is asked for, even while its lamps clash" {
  tab = open_tab("/")
  tab.click("Add a shot")
  expect tab.texts(css("#obstacle, #verdict")) == List.filled(2, Text("What's the fastest line?"))
  tab.click("Lights")
  tab.click("Add Video wall")
  expect tab.has_text(css(".blocked"), "The shot needs its fastest line too.")
  expect tab.texts(css(".fix small"))[0] == "Steady, but the shot needs its line"
  tab.click("Give the line")
  expect tab.is_focused("The fastest line") and tab.value("Beats that it spans") == "4"
}

test "her pace changes every row, and the total leaves out a shot that she can't sing" {
  tab = open_verse_and_chorus()
  tab.type("Her top pace, in syllables a second", "3.5")
  expect rows(tab) == [
    "Verse | bars 17 to 24 | 30 fps · 1/50 s · song at 5/4× · cue 0:40.500",
    "Chorus | bars 25 to 28 | 60 fps · 1/100 s · song at 5/2× · cue 1:03.357",
  ]
  expect total(tab) == "The camera rolls for 1 min 42.9 s in all."
  tab.type("Her top pace, in syllables a second", "3")
  expect rows(tab)[0] == "Verse | bars 17 to 24 | The lyric is too fast to sing"
  expect total(tab) == "The camera rolls for 34.3 s in all. That leaves out 1 shot with no card."
}

test "removing a shot keeps the open one open, and sets the list aside for a later visit" {
  tab = open_verse_and_chorus()
  tab.click("Add a shot")
  tab.click("Remove Verse")
  expect open_title(tab) == "Shot 2"
  tab.click("Remove Shot 2")
  expect open_title(tab) == "Chorus"
  tab.reload()
  expect earlier_shots(tab)
    == ["2 shots at 84 BPM: Chorus, Shot 2", "3 shots at 84 BPM: Verse, Chorus, Shot 3"]
}

// Adds, removes, moves or edits the open shot, which is at this place.
fn change_open_shot(tab: BrowserTab, list: ShotList, at: Int, edit dice: random.Rng) {
  match dice.below(8) {
    0 => tab.click("Add a shot")
    1 => if list.shots.size > 1 { tab.click("Remove {list.title(at)}") }
    2 => move_up(tab, list.title(at))
    3 => {
      tab.click("Feel")
      tab.click(Feel.all[dice.below(6)].label)
      tab.click(Blur.all[dice.below(3)].label)
    }
    4 => {
      tab.click("Song")
      for field in ["Start bar", "Bars in the shot", "Bars of count-in", "Takes"] {
        tab.type(field, "{1 + dice.below(8)}")
      }
    }
    5 => {
      tab.click("Lyric")
      tab.type("The fastest line", "Oh")
      tab.type("Beats that it spans", "{1 + dice.below(8)}")
    }
    6 => {
      tab.click("Lights")
      tab.click("Add Dimmed LEDs")
    }
    else => if tab.texts(css(".row-link")).last() is some(rate) { tab.click("Pick {rate}") }
  }
}

test "whatever is done to one shot, the rest keep their answers, and each is advised as if alone" {
  set_time_limit(120s)
  seed = u64(each(0..12))
  var dice = random.new(seed), list = likely_list(seed)
  tab = open_tab(address_of_list(list))
  for _ in 0..10 {
    at = dice.below(list.shots.size)
    tab.click("Open {list.title(at)}")
    expect tab.texts(css("#verdict")) == [model.verdict(list.shot(at))]
    change_open_shot(tab, list, at, edit dice)
    saved = tab.stored(:local, "list") else continue
    after = json.decode<ShotList>(saved)
    others = list.shots[..at] + list.shots[at + 1..]
    expect after.shared == list.shared
    expect after.shots.filter(own => others.any(other => other.id == own.id)) == others
    list = after
    shots = List.filled_by(list.shots.size, place => list.shot(place))
    expect tab.texts(css(".summary")) == shots.map(model.summary)
      and total(tab) == model.total(shots)
  }
}

// Where the line breaks depends on the width, so this tries those of most phones.
test "on a phone, a row keeps its cue and its time on one line" {
  set_time_limit(120s)
  tab = open_verse()
  cue = css(".summary > span", text: "cue 0:40.500")
  one_line = tab.bounding_box(cue).height
  for width in 320..=430 by 10 {
    tab.resize(width, 800)
    expect tab.bounding_box(cue).height <= one_line and rows(tab) == [verse_row]
    expect not tab.overflows_horizontally(css("html, .shots"))
  }
}
