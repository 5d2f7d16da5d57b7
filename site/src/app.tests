import test_tabs { css, open_tab }
import ./helpers { dials }

with test_tabs

// 50 ÷ 24 is 25/12, which makes 84 BPM into 175. Ten bars of four at 175 take 13.7 s, and eight at
// 84 take 22.9 s. Seven syllables in four beats at 175 come at 5.104 a second.
test "the first card has every figure" {
  tab = open_tab("/")
  expect tab.texts(css(".figure"))
    == ["50 fps", "1/100 s", "25/12×", "1.1 stops", "13.7 s", "175 BPM"]
  expect tab.texts(css(".detail")) == [
    "for a 24 fps video",
    "an angle of 180°",
    "≈208.3333% of normal speed",
    "needs ≈2.08× a normal shot's light",
    "with the count-in, for 22.9 s on screen",
    "5.2 syllables a second; her limit is 7",
  ]
}

test "each example gives its own answer" {
  tab = open_tab("/")
  tab.click("Confetti drop")
  expect dials(tab) == ["96 fps", "1/120 s", "1001/250×"]
  tab.click("Rap verse")
  expect dials(tab) == ["40 fps", "144°", "8/5×"]
  tab.click("Touring rig")
  expect tab.is_visible("The lamps must change")
  tab.click("Ballad")
  expect dials(tab) == ["50 fps", "1/100 s", "25/12×"]
}

test "Undo brings back the director's own shot, even after a double click on an example" {
  tab = open_tab("/")
  tab.click("A breath")
  tab.double_click("Rap verse")
  tab.click("Undo")
  expect dials(tab)[0] == "30 fps"
}

test "on a phone the answer stays in sight, and nothing runs off the side" {
  tab = open_tab("/")
  tab.resize(360, 740)
  expect tab.texts(css("#verdict")) == ["50 fps · 1/100 s · song at 25/12×"]
  for example in ["Confetti drop", "Rap verse", "Touring rig"] {
    tab.click(example)
    expect not tab.overflows_horizontally(css("html"))
  }

  expect tab.texts(css("#verdict")) == ["The lamps must change"]
  for topic in ["Song", "Lyric", "Camera", "Lights"] {
    tab.click(topic)
    expect not tab.overflows_horizontally(css("html"))
  }
}
