import test_tabs { BrowserTab, becomes_true, css, open_tab, wait }
import ../helpers { open_still }

with test_tabs

fn words_sung(tab: BrowserTab) -> (Int, Int) {
  (tab.count(css(".on-set .sung")), tab.count(css(".on-screen .sung")))
}

// The line lasts 2.86 s on the record and 1.37 s on set. After a second that's 2.45 syllables in
// the video, into "falling", and 5.1 on set, into "the".
test "she sings at the playback speed on set, and at the record's in the video" {
  tab = open_tab("/")
  wait(1050ms)
  expect words_sung(tab) == (5, 3)
}

test "the video shows later just what happened on set" {
  tab = open_tab("/")
  tab.click("Camera")
  tab.click("Cinema")
  tab.set_frame_rate(10)
  wait(1s)
  on_set = pose(tab, ".on-set")
  expect pose(tab, ".on-screen") != on_set
  expect becomes_true(1200ms, () => pose(tab, ".on-screen") == on_set)
}

fn pose(tab: BrowserTab, monitor: Str) -> (Text?, Text?) {
  (tab.attribute(css("{monitor} .body"), "transform"), tab.attribute(css("{monitor} .lips"), "d"))
}

test "Pause holds the picture, and Play goes on from there" {
  tab = open_tab("/")
  wait(1050ms)
  tab.click("Pause")
  wait(10s)
  tab.click("Play")
  wait(50ms)
  expect words_sung(tab) == (5, 3)
  wait(500ms)
  expect words_sung(tab) == (6, 3)
}

fn heard(tab: BrowserTab) -> Text? {
  pressed = css(`.preview [aria-pressed="true"]`)
  if tab.count(pressed) == 0 { none } else { tab.attribute(pressed, "aria-label") }
}

test "one monitor is heard at a time, from the start of the line, until Pause" {
  tab = open_tab("/")
  wait(1050ms)
  tab.click("Listen on set")
  expect heard(tab) == "Listen on set" and words_sung(tab) == (1, 1)
  wait(500ms)
  tab.click("Listen in the video")
  expect heard(tab) == "Listen in the video"
  tab.click("Pause")
  expect heard(tab) is none
  tab.click("Listen on set")
  expect tab.is_visible("Pause")
  tab.click("Listen on set")
  expect heard(tab) is none
}

test "the monitors are captioned with the playback speed and the video's rate" {
  expect open_tab("/").texts(css(".preview small"))
    == ["She races through the song at 25/12×", "At 24 fps she drifts, in sync"]
}

test "the preview starts still for someone who asks for less motion" {
  expect open_still("/").is_visible("Play")
}
