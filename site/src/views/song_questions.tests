import test_tabs { css, open_tab, wait }
import ../helpers { cue_times }

with test_tabs

// 48 bars of three at 125 BPM take 69.12 s, and at 60 they take 144 s.
test "the song sets the length of a take" {
  tab = open_tab("/")
  tab.click("Next: Song")
  tab.type("Tempo in BPM", "60")
  tab.type("Bars in the shot", "48")
  tab.type("Beats in a bar", "3")
  tab.type("Bars of count-in", "0")
  expect tab.texts(css(".figure"))[4..6] == ["1 min 9.1 s", "125 BPM"]
  expect tab.texts(css(".detail"))[4] == "for 2 min 24.0 s on screen"
}

test "a tempo that's out of range or half typed isn't used" {
  tab = open_tab("/")
  tab.click("Song")
  tab.type("Tempo in BPM", each("0", "", "fast", "9999"))
  expect tab.texts(css(".figure"))[5] == "175 BPM"
}

test "three taps set the tempo, and a pause starts again" {
  tab = open_tab("/")
  tab.click("Song")
  for _ in 0..2 {
    tab.click("Tap the beat")
    wait(500ms)
  }

  expect tab.value("Tempo in BPM") == "84.0"
  tab.click("Tap the beat")
  expect tab.value("Tempo in BPM") == "120.0"
  wait(5s)
  for _ in 0..3 {
    tab.click("Tap the beat")
    wait(1s)
  }

  expect tab.value("Tempo in BPM") == "60.0"
}

test "the cues follow the start bar, and when bar 1 starts" {
  tab = open_tab("/")
  tab.click("Song")
  tab.type("Bar 1 starts at, in seconds", "0.5")
  tab.type("Start bar", "2")
  expect cue_times(tab) == ["0:00.000", "0:03.357", "0:26.214"]
  expect tab.texts(css(".detail"))[6] == "after a wait of 1.131 s"
  tab.type("Start bar", "17")
  expect cue_times(tab) == ["0:40.500", "0:46.214", "1:09.071"]
  expect tab.texts(css(".detail"))[6..]
    == ["where the count-in starts", "where bar 17 starts", "where bar 24 ends"]
  expect tab.texts(css(".figure"))[4] == "13.7 s"
  tab.type("Bar 1 starts at, in seconds", "1.250")
  expect cue_times(tab)[0] == "0:41.250"
}

test "a start that's out of range is refused with its limits" {
  (field, typed, kept, limits, notice) = each(
    ("Start bar", "0", "1", "1 to 999", "greater than or equal to 1."),
    ("Start bar", "1000", "1", "1 to 999", "less than or equal to 999."),
    ("Bar 1 starts at, in seconds", "600.001", "0.000", "0 to 600 s", "less than or equal to 600."),
    ("Bar 1 starts at, in seconds", "-1", "0.000", "0 to 600 s", "greater than or equal to 0."),
  )

  tab = open_tab("/")
  tab.click("Song")
  tab.type(field, typed)
  tab.press("tab")
  expect tab.value(field) == kept and tab.is_visible(limits)
  expect tab.screen().contains("{field}: Value must be {notice}")
  expect cue_times(tab) == ["0:00.000", "0:00.000", "0:22.857"]
}
