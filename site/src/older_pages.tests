// What earlier versions of the page saved and linked, all of which still has to open, and the form
// that the page has to keep writing for them.
import test_tabs { css, open_blank_tab, open_tab }
import ./helpers {
  add_to_line, ballad_named, bring_back, copy_link, cue_times, dials, earlier_shots, erase, newest,
  open_with_line, rows, total,
}

with test_tabs

// The page wrote this when every line had a count, and this one's was guessed. Don't regenerate it.
const old_shot = `{"feel":"drifting","blur":"natural","final_rate":"fps_24","song":{"tempo":84.0,"beats_per_bar":4,"bars":8,"count_in_bars":2},"lyric":{"words":"きみのなまえをよんでいるよ","syllables":1,"beats":4,"singer_pace":7.0},"camera":{"rate_control":"listed","rates":["fps_24","fps_25","fps_30","fps_50","fps_60","fps_100","fps_120"],"top_rate":120,"shutter_control":"times","times":["one_over_30","one_over_40","one_over_50","one_over_60","one_over_80","one_over_100","one_over_125","one_over_160","one_over_200","one_over_250","one_over_320","one_over_400","one_over_500","one_over_640","one_over_800","one_over_1000","one_over_2000"],"angles":["degrees_45","degrees_90","degrees_144","degrees_172_8","degrees_180","degrees_270","degrees_360"]},"lamps":[{"kind":"mains_50","pulses":100}]}`

test "a shot that an earlier page linked, saved or set aside keeps its count and its card" {
  tab = open_tab("/")
  match each("linked", "saved", "set aside") {
    "linked" => tab.visit("/?shot={old_shot.percent_encode()}")
    "saved" => {
      tab.store(:local, "shot", old_shot)
      tab.reload()
    }
    else => {
      tab.store(:local, "earlier", `{"shots":[` + old_shot + "]\}")
      expect earlier_shots(tab).size == 1
      bring_back(tab, newest)
    }
  }

  tab.click("Lyric")
  expect tab.value("The fastest line") == "きみのなまえをよんでいるよ"
  expect tab.value("Its syllables") == "1" and dials(tab) == ["50 fps", "1/100 s", "25/12×"]
}

test "what an earlier page saved and set aside outlasts the first edit, and isn't written over" {
  earlier = `{"shots":[` + old_shot.replace("84.0", "61.0") + "]\}"
  tab = open_tab("/")
  tab.store(:local, "shot", old_shot)
  tab.store(:local, "earlier", earlier)
  tab.reload()
  tab.click("Graceful")
  tab.click("Rap verse")
  tab.reload()
  expect earlier_shots(tab) == [
    "Graceful at 84 BPM: “きみのなまえをよんでいるよ”",
    "Drifting at 61 BPM: “きみのなまえをよんでいるよ”",
  ]
  expect tab.stored(:local, "shot") == old_shot and tab.stored(:local, "earlier") == earlier
}

test "a link that the old page made of the Ballad is the Ballad" {
  ballad = old_shot.replace(
    `きみのなまえをよんでいるよ","syllables":1`,
    `I keep falling through the light","syllables":7`,
  )
  tab = open_tab("/?shot={ballad.percent_encode()}")
  expect tab.count(css(".alert")) == 0
  expect tab.screen().cut('\n').1 == open_tab("/").screen().cut('\n').1
  expect cue_times(tab) == ["0:00.000", "0:00.000", "0:22.857"]
  expect total(tab) == "The camera rolls for 41.1 s in all."
}

// The page wrote the rest of these when a shot's line was four fields of its own. Don't regenerate
// them.
const camera = `{"rate_control":"listed","rates":["fps_24","fps_25","fps_30","fps_50","fps_60","fps_100","fps_120"],"top_rate":120,"shutter_control":"times","times":["one_over_30","one_over_40","one_over_50","one_over_60","one_over_80","one_over_100","one_over_125","one_over_160","one_over_200","one_over_250","one_over_320","one_over_400","one_over_500","one_over_640","one_over_800","one_over_1000","one_over_2000"],"angles":["degrees_45","degrees_90","degrees_144","degrees_172_8","degrees_180","degrees_270","degrees_360"]}`
const shot_one = `{"id":0,"name":"One","start_bar":1,"takes":3,"feel":"drifting","blur":"natural","bars":8,"count_in_bars":2,"words":"I keep falling through the light","syllables":7,"beats":4,"lamps":[{"kind":"mains_50","pulses":100}]}`
const shot_two = shot_one.replace("One", "Two")
const shot_three = `{"id":0,"name":"Three","start_bar":1,"takes":3,"feel":"drifting","blur":"natural","bars":8,"count_in_bars":2,"words":"I keep falling through the light oh","given":{"words":"I keep falling through the light","syllables":12},"beats":4,"lamps":[{"kind":"mains_50","pulses":100}]}`
const new_shot = `{"id":1,"name":"","start_bar":9,"takes":3,"feel":"drifting","blur":"natural","bars":8,"count_in_bars":2,"words":"","beats":4,"lamps":[{"kind":"mains_50","pulses":100}]}`

fn list_of(shots: Str) -> Text {
  `{"shared":{"final_rate":"fps_24","tempo":84.0,"beats_per_bar":4,"singer_pace":7.0,"camera":CAMERA,"bar_one_at":0.000},"shots":[SHOTS]}`
    .replace("CAMERA", camera)
    .replace("SHOTS", shots)
}

const saved_list = list_of(shot_three)

const earlier_lists = `{"lists":[LISTS],"copies":[{"at":1,"list":COPY}]}`
  .replace("LISTS", "{list_of(shot_two)},{list_of(shot_one)}")
  .replace("COPY", list_of("{shot_two},{new_shot}"))

const card_link = `{"feel":"drifting","blur":"natural","final_rate":"fps_24","song":{"tempo":84.0,"beats_per_bar":4,"bars":8,"count_in_bars":2},"lyric":{"words":"fi-re","syllables":2,"beats":4,"singer_pace":7.0,"given":{"words":"fire","syllables":2}},"camera":CAMERA,"lamps":[{"kind":"mains_50","pulses":100}],"bar_one_at":0.000,"start_bar":1,"name":"","takes":3}`.replace(
  "CAMERA",
  camera,
)

test "a saved list opens with its waiting count, and its earlier lists and copies in their order" {
  tab = open_blank_tab()
  tab.store(:local, "list", saved_list)
  tab.store(:local, "earlier lists", earlier_lists)
  tab.visit("/")
  expect rows(tab) == ["Three | bars 1 to 8 | How many syllables are in the line?"]
  tab.click("Lyric")
  erase(tab, 3)
  expect tab.value("Its syllables") == "12"
  expect earlier_shots(tab)
    == [ballad_named("Two"), "2 shots at 84 BPM: Two, Shot 2", ballad_named("One")]
}

test "the same steps still save and link the same text" {
  tab = open_tab("/")
  tab.type("Name", "One")
  tab.click("Ballad")
  tab.type("Name", "Two")
  for button in ["Add a shot", "Remove Shot 2", "Ballad", "Lyric"] { tab.click(button) }
  tab.type("Name", "Three")
  tab.type("Its syllables", "12")
  add_to_line(tab, " oh")
  expect tab.stored(:local, "list") == saved_list
  expect tab.stored(:local, "earlier lists") == earlier_lists
  expect copy_link(tab, "Link the list") == "/#list-3441205225-{saved_list.percent_encode()}"
}

// The dash brings the guess to her count, so only the link can say that the count is hers.
test "a card's link is still the same text, and keeps a count that looks like the guess" {
  tab = open_with_line("fire")
  tab.type("Its syllables", "2")
  tab.type("The fastest line", "fi-re")
  address = copy_link(tab, "Link")
  expect address == "/?shot={card_link.percent_encode()}"
  crew = open_tab(address, browser: "crew")
  crew.click("Lyric")
  add_to_line(crew, " oh")
  expect crew.value("Its syllables") == ""
}
