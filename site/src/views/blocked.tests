import test_tabs { BrowserTab, css, open_tab }
import ../helpers {
  address_of, dials, open_verse_and_chorus, open_with_clashing_lamps, rows, verse_row,
}
import ../likely { likely_shot }
import ../model
import ../rules/lamps { Lamp }
import ../rules/shot { Shot }

with test_tabs

test "clashing lamps take the card away, and a fix gives what it promised" {
  tab = open_with_clashing_lamps()
  expect dials(tab).is_empty()
  expect tab.texts(css("#obstacle")) == ["The lamps must change"]
  expect tab.has_text(css("#reason"), "open for 1/20 s")
  expect tab.texts(css(".fix small")) == ["Gives 50 fps at 1/60 s", "Gives 50 fps at 1/100 s"]
  tab.click("Go flicker-free: Lamps on 50 Hz mains")
  expect dials(tab) == ["50 fps", "1/60 s", "25/12×"]
  tab.click("Undo")
  expect tab.is_visible("The lamps must change")
}

fn ways_forward(tab: BrowserTab) -> List<Text> {
  (changes, outcomes) = (tab.texts(css(".fix b")), tab.texts(css(".fix small")))
  List.filled_by(changes.size, at => "{changes[at]} | {outcomes[at]}")
}

test "each pair of lamps that's enough is offered, in the order of the list" {
  tab = open_tab("/")
  tab.click("Lights")
  for kind in ["Fairy lights on 60 Hz", "Video wall", "Dimmed LEDs"] { tab.click("Add {kind}") }
  expect ways_forward(tab) == [
    "Go flicker-free: Lamps on 50 Hz mains and Fairy lights on 60 Hz | Gives 30 fps at 1/40 s",
    "Go flicker-free: Lamps on 50 Hz mains and Dimmed LEDs at 1000 Hz | Gives 50 fps at 1/60 s",
    "Go flicker-free: Fairy lights on 60 Hz and Video wall at 3840 Hz | Gives 50 fps at 1/100 s",
  ]
  tab.click("Go flicker-free: Fairy lights on 60 Hz and Video wall at 3840 Hz")
  expect tab.texts(css(".lamps b")) == ["Lamps on 50 Hz mains", "Dimmed LEDs"]
  expect dials(tab) == ["50 fps", "1/100 s", "25/12×"]
  tab.click("Undo")
  expect tab.texts(css(".lamps b"))
    == ["Lamps on 50 Hz mains", "Fairy lights on 60 Hz", "Video wall", "Dimmed LEDs"]
}

fn open_with_leds(rates: [Int]) -> BrowserTab {
  open_tab(address_of(Shot { lamps: rates.map(pulses => Lamp { kind: :dimmed_led, pulses }) }))
}

test "three lamps of thirty are found, and every lamp goes only when nothing less will do" {
  expect ways_forward(open_with_leds(List.filled_by(27, at => 1000 * (at + 1)) + [997, 991, 983]))
    == [
      "Go flicker-free: Dimmed LEDs at 997 Hz, Dimmed LEDs at 991 Hz and Dimmed LEDs at 983 Hz | Gives 50 fps at 1/100 s",
    ]
  expect open_with_leds([23, 19]).texts(css(".fix b")) == ["Go flicker-free: every lamp"]
}

test "a camera is blamed for its shutter, or for its rates" {
  tab = open_tab("/")
  tab.click("Camera")
  tab.click("1/50")
  tab.click("1/100")
  expect tab.texts(css("#obstacle")) == ["The camera's shutter must change"]
  expect tab.texts(css(".fix b"))
    == ["Go flicker-free: Lamps on 50 Hz mains", "Use a shutter that takes any time"]
  for rate in ["30", "50", "60", "100"] { tab.click(rate) }
  expect tab.texts(css("#obstacle")) == ["The camera's frame rates must change"]
  expect tab.has_text(css("#reason"), "needs a lower one")
  tab.click("120")
  expect tab.texts(css("#reason"))
    == ["Slow motion needs a rate at least a tenth above 24 fps, and this camera has none."]
  expect tab.texts(css(".fix small")) == ["The camera must change as well"]
}

test "a camera that already takes any whole rate is told how far it has to go" {
  tab = open_tab("/")
  tab.type("Final rate of the video", "60 fps")
  tab.click("Camera")
  tab.click("Cinema")
  tab.type("Its top rate", "60")
  expect tab.texts(css(".fix b")) == ["Use a camera that takes any whole rate up to 120 fps"]
}

// Seventeen syllables in four beats run at 5.95 a second, which is 7.44 at 30 fps and 6.94 at 28.
test "a lyric that's too fast gets no card, and a finer camera may help" {
  tab = open_tab("/")
  tab.click("Lyric")
  tab.type("Its syllables", "17")
  expect tab.texts(css("#obstacle")) == ["The lyric is too fast to sing"]
  expect tab.has_text(
    css("#reason"),
    "30 fps. There the line runs at 7.5 syllables a second, and she can sing 7.",
  )
  tab.click("Use a camera that takes any whole rate up to 120 fps")
  expect dials(tab) == ["28 fps", "1/50 s", "7/6×"]
}

test "each fix for a likely shot gives what it promised, and Undo takes it back" (seed: u64) {
  shot = likely_shot(seed)
  if model.advice(shot) is not none { return }
  tab = open_tab(address_of(shot))
  for at, promise in tab.texts(css(".fix small")) {
    tab.click(css(".blocked li:nth-child({at + 1}) .fix"))
    verdict = tab.texts(css("#verdict"))[0]
    if promise.strip_prefix("Gives ") is some(dials_promised) {
      expect verdict.starts_with("{dials_promised.replace(" at ", " · ")} ·")
    } else if promise == "Steady, but the lyric is too fast" {
      expect verdict == "The lyric is too fast to sing"
    } else {
      expect promise == "The camera must change as well" and verdict.starts_with("The camera's")
    }

    tab.click("Undo")
    expect tab.texts(css("#verdict")) == [model.verdict(shot)]
  }
}

// Chorus's lamps are in step 40 times a second, and the camera has no such slow-motion rate.
fn open_with_chorus_stopped() -> BrowserTab {
  tab = open_verse_and_chorus()
  tab.click("Camera")
  tab.click("30")
  tab.click("Lights")
  tab.click("Remove lamp 1")
  tab.click("Add Lamps on 60 Hz mains")
  tab.click("Add Dimmed LEDs")
  tab
}

test "a change of camera names the other shot that it changes, and Undo brings both back" {
  tab = open_with_chorus_stopped()
  before: List<Text> = [verse_row, "Chorus | bars 25 to 28 | The camera's frame rates must change"]
  expect rows(tab) == before
  expect tab.texts(css(".others")) == ["Also changes the settings of Verse."]
  expect tab.has_text(css(".fix", showing: "any whole rate"), "Verse")
  tab.click("Use a camera that takes any whole rate up to 120 fps")
  expect rows(tab) == [
    "Verse | bars 17 to 24 | 48 fps · 1/100 s · song at 2× · cue 0:40.500",
    "Chorus | bars 25 to 28 | 40 fps · 1/40 s · song at 5/3× · cue 1:03.357",
  ]
  expect dials(tab)[0] == "40 fps"
  tab.click("Undo")
  expect rows(tab) == before
}

test "a change of lamps touches only the open shot" {
  tab = open_with_chorus_stopped()
  tab.click("Go flicker-free: Lamps on 60 Hz mains")
  expect rows(tab)[0] == verse_row and dials(tab)[0] == "100 fps"
  tab.click("Open Verse")
  expect tab.texts(css(".lamps b")) == ["Lamps on 50 Hz mains"]
}
