import test_tabs { BrowserTab, css, open_blank_tab, open_tab }
import ./helpers {
  address_of, address_of_list, copy_link, dials, drawn_card, open_file, open_still, rows,
}
import ./rules/bodies
import ./rules/fraction
import ./rules/lamps { Lamp }
import ./rules/line { Line }
import ./rules/shot { Shot }
import ./rules/shot_list { Own, list_of_one }
import ./rules/song { Lyric, Song }

with test_tabs

// 50 ÷ 24 is 25/12, which makes 84 BPM into 175. Ten bars of four at 175 take 13.7 s, and eight at
// 84 take 22.9 s. Seven syllables in four beats at 175 come at 5.104 a second.
test "the first card has every figure" {
  tab = open_tab("/")
  expect tab.texts(css(".figure")) == [
    "50 fps", "1/100 s", "25/12×", "1.1 stops", "13.7 s", "175 BPM", "0:00.000", "0:00.000",
    "0:22.857",
  ]
  expect tab.texts(css(".detail")) == [
    "for a 24 fps video",
    "an angle of 180°",
    "≈208.3333% of normal speed",
    "needs ≈2.08× a normal shot's light",
    "with the count-in, for 22.9 s on screen",
    "5.2 syllables a second; her limit is 7",
    "after a wait of 2.743 s",
    "where bar 1 starts",
    "where bar 8 ends",
  ]
}

test "the README's example is just what the page shows" {
  tab = open_tab("/")
  tab.type("Name", "Chorus")
  tab.click("Weightless")
  expect dials(tab)[0] == "60 fps"
  expect tab.is_visible("You asked for 4×, and the nearest that works is 2.5×.")
  tab.click("Song")
  tab.type("Tempo in BPM", "96")
  tab.type("Start bar", "17")
  tab.type("Bars in the shot", "4")
  tab.click("Lyric")
  tab.type("The fastest line", "Hold me in the gold")
  expect tab.value("Its syllables") == "5"
  tab.type("Beats that it spans", "8")
  card: List<Text> = [
    "Camera speed: 100 fps (for a 24 fps video)",
    "Shutter: 1/100 s (an angle of 360°)",
    "Song playback: 25/6× (≈416.6667% of normal speed)",
    "Light lost: 1.1 stops (needs ≈2.08× a normal shot's light)",
    "Each take: 3.6 s (with the count-in, for 10.0 s on screen)",
    "Tempo on set: 400 BPM (4.2 syllables a second; her limit is 7)",
    "Cue: 0:35.000 (where the count-in starts)",
    "First bar: 0:40.000 (where bar 17 starts)",
    "Out: 0:50.000 (where bar 20 ends)",
  ]
  expect drawn_card(tab) == card and tab.has_text(css(".blur-note"), "blur more than you asked")
  tab.click("Lights")
  tab.click("Add Lamps on 60 Hz mains")
  expect tab.texts(css("#obstacle")) == ["The lamps must change"] and tab.count(css(".fix")) == 2
  tab.click("Go flicker-free: Lamps on 60 Hz mains")
  expect drawn_card(tab) == card
}

test "each example gives its own answer" {
  tab = open_tab("/")
  tab.click("Confetti drop")
  expect dials(tab) == ["96 fps", "1/120 s", "1001/250×"]
  tab.click("Rap verse")
  expect dials(tab) == ["40 fps", "144°", "8/5×"]
  tab.click("Touring rig")
  expect tab.is_visible("The lamps must change")
  tab.click("Ballad")
  expect dials(tab) == ["50 fps", "1/100 s", "25/12×"]
}

test "on a phone the answer stays in sight, and nothing runs off the side" {
  tab = open_tab("/")
  tab.resize(360, 740)
  expect tab.texts(css("#verdict")) == ["50 fps · 1/100 s · song at 25/12×"]
  for example in ["Confetti drop", "Rap verse", "Touring rig"] {
    tab.click(example)
    expect not tab.overflows_horizontally(css("html"))
  }

  expect tab.texts(css("#verdict")) == ["The lamps must change"]
  for topic in ["Song", "Lyric", "Camera", "Lights"] {
    tab.click(topic)
    expect not tab.overflows_horizontally(css("html"))
  }
}

fn open_shot(shot: Shot) -> BrowserTab { open_still(address_of(shot)) }

test "the largest shot has every rate up to 1,000" {
  tab = open_shot(Shot {
    final_rate: :fps_23_976,
    song: Song { tempo: 299.9, beats_per_bar: 12, bars: 500, count_in_bars: 8 },
    lyric: Lyric { line: Line { words: "", syllables: 1, beats: 64 }, singer_pace: 20 },
    camera: bodies.typical_camera(:high_speed),
    lamps: [Lamp { kind: :dimmed_led, pulses: 49_999 }],
    picked_rate: fraction.whole(1000),
  })

  expect dials(tab) == ["1000 fps", "25/49999 s", "1001/24×"]
  expect tab.has_text(css("#tally"), "974 of this camera's 974")
  open_file(tab, "ballad.wav", [])
  expect tab.is_visible(
    "Browsers can't be relied on above 8×, so speed the song up in an audio editor."
  )
}

// Each has the longest name and line, and thirty lamps that no other shot has.
fn address_of_largest(count: Int) -> Text {
  var largest = list_of_one(Shot { camera: bodies.typical_camera(:high_speed) })
  largest.shots[0].line.value.words = "き".repeat(200)
  largest.shots = List.filled_by(count, id => Own {
    ..largest.shots[0],
    id,
    name: "{"W".repeat(38)}{id.zero_pad(2)}",
    lamps: List.filled_by(30, at => Lamp { kind: :dimmed_led, pulses: (1000 + id) * (at + 1) }),
  })

  address_of_list(largest)
}

test "the largest list takes no more shots, fits a phone, and has a link that no host would refuse" {
  set_time_limit(120s)
  tab = open_still(address_of_largest(29))
  tab.resize(360, 740)
  tab.click("Open {"W".repeat(38)}28")
  tab.click("Add a shot")
  expect tab.is_disabled("Add a shot") and tab.is_visible("A list holds up to 30 shots.")
  expect tab.bounding_box(css(".opener[aria-current]")).overlaps(tab.bounding_box(css(".shots")))
  tab.visit(address_of_largest(30))
  expect not tab.overflows_horizontally(css("html, .shots"))
  tab.click("Song")
  tab.type("Tempo in BPM", "120")
  expect rows(tab).size == 30 and rows(tab).all(row => row.contains("| 48 fps ·"))
  address = copy_link(tab, "Link the list")
  expect address.starts_with("/#")
  crew = open_blank_tab(browser: "crew")
  crew.set_reduced_motion(true)
  crew.visit(address)
  expect rows(crew) == rows(tab) and crew.count(css(".alert")) == 0
  tab.click("Remove {"W".repeat(38)}00")
  expect tab.is_visible("Undo") and not tab.overflows_horizontally(css(".toast"))
  expect tab.bounding_box("Undo").height < 50.0
}

test "a join in the largest list makes room for a shot, and keeps Undo in sight on a phone" {
  set_time_limit(120s)
  tab = open_still(address_of_largest(30))
  tab.resize(360, 740)
  tab.click("Join with next")
  expect rows(tab).size == 29 and not tab.is_disabled("Add a shot")
  expect tab.has_text(css(".toast"), "It gained 30 lamps from the other set.")
  expect not tab.overflows_horizontally(css("html, .toast"))
  tab.click("Undo")
  expect rows(tab).size == 30
}

test "random steps don't break the page" {
  set_time_limit(120s)
  open_still("/").run_random_steps(150)
}
