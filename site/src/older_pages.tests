// What earlier versions of the page saved and linked, all of which still has to open.
import test_tabs { css, open_tab }
import ./helpers { bring_back, cue_times, dials, earlier_shots, newest, total }

with test_tabs

// The page wrote this when every line had a count, and this one's was guessed. Don't regenerate it.
const old_shot = `{"feel":"drifting","blur":"natural","final_rate":"fps_24","song":{"tempo":84.0,"beats_per_bar":4,"bars":8,"count_in_bars":2},"lyric":{"words":"きみのなまえをよんでいるよ","syllables":1,"beats":4,"singer_pace":7.0},"camera":{"rate_control":"listed","rates":["fps_24","fps_25","fps_30","fps_50","fps_60","fps_100","fps_120"],"top_rate":120,"shutter_control":"times","times":["one_over_30","one_over_40","one_over_50","one_over_60","one_over_80","one_over_100","one_over_125","one_over_160","one_over_200","one_over_250","one_over_320","one_over_400","one_over_500","one_over_640","one_over_800","one_over_1000","one_over_2000"],"angles":["degrees_45","degrees_90","degrees_144","degrees_172_8","degrees_180","degrees_270","degrees_360"]},"lamps":[{"kind":"mains_50","pulses":100}]}`

test "a shot that an earlier page linked, saved or set aside keeps its count and its card" {
  tab = open_tab("/")
  match each("linked", "saved", "set aside") {
    "linked" => tab.visit("/?shot={old_shot.percent_encode()}")
    "saved" => {
      tab.store(:local, "shot", old_shot)
      tab.reload()
    }
    else => {
      tab.store(:local, "earlier", `{"shots":[` + old_shot + "]\}")
      expect earlier_shots(tab).size == 1
      bring_back(tab, newest)
    }
  }

  tab.click("Lyric")
  expect tab.value("The fastest line") == "きみのなまえをよんでいるよ"
  expect tab.value("Its syllables") == "1" and dials(tab) == ["50 fps", "1/100 s", "25/12×"]
}

test "what an earlier page saved and set aside outlasts the first edit, and isn't written over" {
  earlier = `{"shots":[` + old_shot.replace("84.0", "61.0") + "]\}"
  tab = open_tab("/")
  tab.store(:local, "shot", old_shot)
  tab.store(:local, "earlier", earlier)
  tab.reload()
  tab.click("Graceful")
  tab.click("Rap verse")
  tab.reload()
  expect earlier_shots(tab) == [
    "Graceful at 84 BPM: “きみのなまえをよんでいるよ”",
    "Drifting at 61 BPM: “きみのなまえをよんでいるよ”",
  ]
  expect tab.stored(:local, "shot") == old_shot and tab.stored(:local, "earlier") == earlier
}

test "a link that the old page made of the Ballad is the Ballad" {
  ballad = old_shot.replace(
    `きみのなまえをよんでいるよ","syllables":1`,
    `I keep falling through the light","syllables":7`,
  )
  tab = open_tab("/?shot={ballad.percent_encode()}")
  expect tab.count(css(".alert")) == 0
  expect tab.screen().cut('\n').1 == open_tab("/").screen().cut('\n').1
  expect cue_times(tab) == ["0:00.000", "0:00.000", "0:22.857"]
  expect total(tab) == "The camera rolls for 41.1 s in all."
}
