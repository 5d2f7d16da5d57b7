import test_tabs { css, open_tab, wait }
import ../helpers { dials }
import ../rules/syllables

with test_tabs

test "the feel, the blur and the final rate each change the card" {
  tab = open_tab("/")
  tab.click("A breath")
  expect dials(tab) == ["30 fps", "1/50 s", "5/4×"]
  tab.click("Crisp")
  expect dials(tab) == ["30 fps", "1/100 s", "5/4×"]
  tab.click("Drifting")
  tab.type("Final rate of the video", "23.976 fps")
  expect dials(tab) == ["50 fps", "1/100 s", "1001/480×"]
}

// 48 bars of three at 125 BPM take 69.12 s, and at 60 they take 144 s.
test "the song sets the length of a take" {
  tab = open_tab("/")
  tab.click("Next: Song")
  tab.type("Tempo in BPM", "60")
  tab.type("Bars in the shot", "48")
  tab.type("Beats in a bar", "3")
  tab.type("Bars of count-in", "0")
  expect tab.texts(css(".figure"))[4..6] == ["1 min 9.1 s", "125 BPM"]
  expect tab.texts(css(".detail"))[4] == "for 2 min 24.0 s on screen"
}

test "a tempo that's out of range or half typed isn't used" {
  tab = open_tab("/")
  tab.click("Song")
  tab.type("Tempo in BPM", each("0", "", "fast", "9999"))
  expect tab.texts(css(".figure"))[5] == "175 BPM"
}

test "three taps set the tempo, and a pause starts again" {
  tab = open_tab("/")
  tab.click("Song")
  for _ in 0..2 {
    tab.click("Tap the beat")
    wait(500ms)
  }

  expect tab.value("Tempo in BPM") == "84.0"
  tab.click("Tap the beat")
  expect tab.value("Tempo in BPM") == "120.0"
  wait(5s)
  for _ in 0..3 {
    tab.click("Tap the beat")
    wait(1s)
  }

  expect tab.value("Tempo in BPM") == "60.0"
}

test "a wordier lyric is counted, and slows the camera until the count is corrected" {
  tab = open_tab("/")
  tab.click("Lyric")
  tab.type("The fastest line", "Twinkle twinkle little star how I wonder")
  expect tab.value("Its syllables") == "11"
  expect tab.texts(css("#headroom")) == [
    "On the record this line runs at 3.9 syllables a second. She can sing it at up to 1.81× speed.",
  ]
  expect dials(tab)[0] == "30 fps"
  tab.type("Its syllables", "9")
  expect dials(tab)[0] == "50 fps"
}

// At 50 fps, thirteen syllables in four beats would come at 9.5 a second, and her limit is 7.
test "a corrected count outlasts a small edit of its line" {
  line = each("dime que me quiere de verdad mañana", "きみのなまえをよんでいるよ")
  tab = open_tab("/")
  tab.click("Lyric")
  tab.type("The fastest line", line)
  tab.type("Its syllables", "13")
  expect dials(tab)[0] == "30 fps"
  tab.press_in("The fastest line", "end")
  tab.press("!")
  expect tab.value("The fastest line") == "{line}!"
  expect tab.value("Its syllables") == "13" and dials(tab)[0] == "30 fps"
}

table Key   | code: Str {
  consonant | "t"
  vowel     | "o"
  space     | "space"
  comma     | ","
  backspace | "backspace"
}

type Typing = List<Key> where it.size <= 6

fn letters(line: Str) -> Text { line.replace(" ", "").replace(",", "") }

test "whatever is typed into a line, her count is shown for just its words, or else the guess is" (
  keys: Typing,
  extra: u8,
) {
  given = 5 + Int(extra) % 8
  tab = open_tab("/")
  tab.click("Lyric")
  counted = tab.value("The fastest line")
  tab.type("Its syllables", "{given}")
  tab.press_in("The fastest line", "end")
  for key in keys {
    tab.press(key.code)
    line = tab.value("The fastest line")
    expect tab.value("Its syllables")
      == if given == 7 {
        "{syllables.count(line)}"
      } else if letters(line) == letters(counted) {
        "{given}"
      } else {
        ""
      }
  }
}

// Twelve syllables in five beats at 175 BPM come at exactly 7 a second.
test "a setting at exactly her pace is advised, and one just over it isn't" {
  tab = open_tab("/")
  tab.click("Lyric")
  tab.type("Its syllables", "12")
  tab.type("Beats that it spans", "5")
  expect dials(tab)[0] == "50 fps"
  tab.type("Her top pace, in syllables a second", "6.9")
  expect dials(tab)[0] == "30 fps"
}

test "a cinema camera reaches the feel exactly, and its top rate is kept to" {
  tab = open_tab("/")
  tab.click("Camera")
  expect tab.is_checked("Mirrorless")
  tab.click("Cinema")
  expect dials(tab) == ["48 fps", "1/100 s", "2×"]
  tab.type("Its top rate", "40")
  expect dials(tab) == ["40 fps", "1/100 s", "5/3×"]
  expect not tab.is_checked("Cinema")
}

test "only the ticked rates, times and angles are advised" {
  tab = open_tab("/")
  tab.click("Camera")
  tab.click("50")
  tab.click("59.94")
  expect dials(tab) == ["59.94 fps", "1/100 s", "2500/1001×"]
  tab.click("1/100")
  expect dials(tab) == ["30 fps", "1/50 s", "5/4×"]
  tab.type("Its shutter", "Only the angles ticked")
  tab.click("40")
  tab.click("48")
  expect dials(tab) == ["48 fps", "172.8°", "2×"]
  tab.click("172.8°")
  expect dials(tab) == ["40 fps", "144°", "5/3×"]
}

// 1/80 and 1/125 are equally near the 1/100 that a natural blur asks for at 50 fps.
test "the same ticks give the same card, whichever was ticked last" {
  tab = open_tab("/")
  tab.click("Lights")
  tab.click("Remove lamp 1")
  tab.click("Camera")
  tab.click("1/100")
  time = each("1/80", "1/125")
  tab.click(time)
  tab.click(time)
  expect dials(tab) == ["50 fps", "1/125 s", "25/12×"]
}

test "each lamp that's added has to be steady too" {
  tab = open_tab("/")
  tab.click("Lights")
  expect tab.is_disabled("Add Lamps on 50 Hz mains")
  tab.click("Add Dimmed LEDs")
  expect dials(tab)[1] == "1/100 s"
  tab.type("Pulses a second of lamp 2", "250")
  expect dials(tab)[1] == "1/50 s"
  expect tab.is_visible(
    "To span whole pulses, the shutter has to be open for 1/50 s or a multiple of it."
  )
  tab.click("Remove lamp 1")
  expect tab.value("Pulses a second of lamp 1") == "250"
  expect dials(tab)[1] == "1/125 s"
  tab.click("Remove lamp 1")
  expect tab.is_visible("Nothing pulses, so any shutter time is steady.")
}

test "the ticks show just what the camera has" {
  tab = open_tab("/")
  tab.click("Camera")
  expect tab.is_checked("50") and not tab.is_checked("48")
  expect tab.is_checked("1/125") and not tab.is_checked("1/120")
  tab.type("Its shutter", "Only the angles ticked")
  expect tab.is_checked("172.8°") and not tab.is_checked("216°")
}

// The line runs at 1.225 syllables a second, so her pace of 7.1 allows 5.796 times that.
test "her headroom is never rounded in her favor" {
  tab = open_tab("/")
  tab.click("Lyric")
  tab.type("Beats that it spans", "8")
  tab.type("Her top pace, in syllables a second", "7.1")
  expect tab.texts(css("#headroom")) == [
    "On the record this line runs at 1.3 syllables a second. She can sing it at up to 5.79× speed.",
  ]
}

test "a pace that isn't accepted doesn't stay in its field as if it were" {
  tab = open_tab("/")
  tab.click("Lyric")
  tab.type("Her top pace, in syllables a second", each("0.5", "2.55"))
  tab.press("tab")
  expect tab.value("Her top pace, in syllables a second") == "7.0"
  expect tab.screen().contains("This isn't valid")
}

test "each final rate is offered, and gives its exact fraction" {
  tab = open_tab("/")
  tab.click("Camera")
  tab.click("Cinema")
  tab.click("Feel")
  var speeds = List<Text>()
  for rate in tab.texts(css(".topic option")) {
    tab.type("Final rate of the video", rate)
    speeds.push("{rate}: {dials(tab)[0]} at {dials(tab)[2]}")
  }

  expect speeds == [
    "23.976 fps: 48 fps at 1001/500×",
    "24 fps: 48 fps at 2×",
    "25 fps: 50 fps at 2×",
    "29.97 fps: 60 fps at 1001/500×",
    "30 fps: 60 fps at 2×",
    "50 fps: 100 fps at 2×",
    "59.94 fps: 100 fps at 1001/600×",
    "60 fps: 100 fps at 5/3×",
  ]
}

test "the answers that all shots share are set apart from the rest" {
  tab = open_tab("/")
  (topic, common, own) = each(
    ("Feel", "Final rate of the video", "How slowly should she move?"),
    ("Song", "Tempo in BPM", "Start bar"),
    ("Song", "Beats in a bar", "Bars in the shot"),
    ("Song", "Bar 1 starts at", "Bars of count-in"),
    ("Lyric", "Her top pace", "The fastest line"),
    ("Camera", "Its frame rates", "Takes"),
  )

  tab.click(topic)
  expect tab.is_visible("Shared by all shots") and tab.has_text(css(".shared"), common)
  expect tab.has_text(css(".questions"), own) and not tab.has_text(css(".shared"), own)
}

test "takes and names are kept to their limits" {
  tab = open_tab("/")
  tab.type("Takes", "100")
  tab.press("tab")
  expect tab.value("Takes") == "3" and tab.is_visible("1 to 99")
  expect tab.screen().contains("Takes: Value must be less than or equal to 99.")
  tab.paste("Name", "🎬".repeat(40))
  tab.press("tab")
  tab.paste("Name", "a")
  tab.press("tab")
  tab.reload()
  expect tab.value("Name") == "🎬".repeat(40)
}
