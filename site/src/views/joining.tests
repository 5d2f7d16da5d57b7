import test_tabs { BrowserTab, css, open_tab }
import ../helpers {
  add_to_line, bring_back, chorus_row, copy_link, cue_times, dials, erase, move_up, open_title,
  open_verse, open_verse_and_chorus, rows, shot_count, total, verse_row,
}

with test_tabs

const joined_row = "Verse | bars 17 to 28 | 50 fps · 1/100 s · song at 25/12× · cue 0:40.500"

fn join_verse(tab: BrowserTab) {
  tab.click("Open Verse")
  tab.click("Join with next")
}

// Chorus is open, at the song.
fn with_chorus_at(start_bar: Int) -> BrowserTab {
  tab = open_verse_and_chorus()
  tab.click("Song")
  tab.type("Start bar", "{start_bar}")
  tab
}

fn each_take(tab: BrowserTab) -> Text { tab.texts(css(".figure"))[4] }

fn expect_joined(tab: BrowserTab) {
  expect rows(tab) == [joined_row] and shot_count(tab) == "1 shot" and tab.value("Takes") == "3"
  expect dials(tab) == ["50 fps", "1/100 s", "25/12×"]
  expect each_take(tab) == "19.2 s" and tab.is_visible("with the count-in, for 34.3 s on screen")
  expect cue_times(tab) == ["0:40.500", "0:46.214", "1:20.500"]
  expect total(tab) == "The camera rolls for 57.6 s in all."
}

test "a joined shot has its card and its total at once, and is copied, saved and linked" {
  tab = open_verse_and_chorus()
  expect shot_count(tab) == "2 shots" and total(tab) == "The camera rolls for 1 min 1.7 s in all."
  join_verse(tab)
  expect tab.is_visible("Joined “Verse” and “Chorus”.")
  expect_joined(tab)
  tab.click("Copy the list")
  sheet = tab.copied() else ""
  expect sheet.starts_with("Verse: bars 17 to 28, 3 takes\n") and not sheet.contains("Chorus")
  tab.reload()
  expect_joined(tab)
  expect_joined(open_tab(copy_link(tab, "Link the list"), browser: "crew"))
}

test "a join can be undone, and sets the list aside for a later visit" {
  tab = open_verse_and_chorus()
  join_verse(tab)
  tab.click("Undo")
  expect rows(tab) == [verse_row, chorus_row] and open_title(tab) == "Verse"
  tab.click("Join with next")
  tab.reload()
  expect rows(tab) == [joined_row]
  bring_back(tab, "2 shots at 84 BPM: Verse, Chorus")
  expect rows(tab) == [verse_row, chorus_row]
}

test "a shot that's inside the open one adds no bars" {
  tab = with_chorus_at(21)
  join_verse(tab)
  expect rows(tab) == [verse_row] and total(tab) == "The camera rolls for 41.1 s in all."
}

test "a shot that starts earlier moves the cue, and the joined shot can be edited" {
  tab = with_chorus_at(15)
  join_verse(tab)
  expect rows(tab) == ["Verse | bars 15 to 24 | 50 fps · 1/100 s · song at 25/12× · cue 0:34.786"]
  expect each_take(tab) == "16.5 s" and cue_times(tab) == ["0:34.786", "0:40.500", "1:09.071"]
  expect total(tab) == "The camera rolls for 49.4 s in all."
  expect tab.value("Start bar") == "15" and tab.value("Bars in the shot") == "10"
  tab.type("Start bar", "19")
  expect tab.texts(css(".opener small")) == ["bars 19 to 28"] and not tab.is_visible("Undo")
}

fn expect_refusal(tab: BrowserTab, reason: Str) {
  (before, was_open) = (rows(tab), open_title(tab))
  tab.click("Join with next")
  expect tab.is_visible(reason) and rows(tab) == before and open_title(tab) == was_open
  expect not tab.is_visible("Undo") and not tab.is_visible("Earlier shots")
}

test "shots that don't touch aren't joined, and neither is the last" {
  expect_refusal(open_tab("/", browser: "other"), "There's no next shot to join “Shot 1” with.")
  tab = with_chorus_at(26)
  tab.click("Open Verse")
  expect_refusal(tab, "“Verse” and “Chorus” don't touch or overlap, so they can't be joined.")
  tab.click("Open Chorus")
  expect_refusal(tab, "There's no next shot to join “Chorus” with.")
}

test "shots aren't joined until both lines have a count, and then the faster is kept" {
  tab = open_tab("/")
  tab.type("Name", "Verse")
  tab.click("Weightless")
  tab.click("Add a shot")
  tab.type("Name", "Chorus")
  tab.click("Open Verse")
  expect_refusal(tab, "“Chorus” needs its line before the shots can be joined.")
  tab.click("Open Chorus")
  tab.click("Lyric")
  tab.type("The fastest line", "愛してる")
  tab.type("Beats that it spans", "8")
  tab.click("Open Verse")
  expect_refusal(tab, "“Chorus” needs its count before the shots can be joined.")
  move_up(tab, "Chorus")
  tab.click("Open Chorus")
  expect rows(tab)[0].starts_with("Chorus")
  expect_refusal(tab, "“Chorus” needs its count before the shots can be joined.")
  tab.type("Its syllables", "5")
  move_up(tab, "Verse")
  join_verse(tab)
  expect tab.texts(css(".opener b, .opener small")) == ["Verse", "bars 1 to 16"]
  expect dials(tab) == ["60 fps", "1/100 s", "5/2×"] and each_take(tab) == "20.6 s"
}

test "a join can make 500 bars, and no more" {
  tab = with_chorus_at(513)
  tab.type("Bars in the shot", "5")
  tab.click("Open Verse")
  tab.type("Bars in the shot", "496")
  expect_refusal(tab, "“Verse” and “Chorus” cover 501 bars, and a shot can have 500 at most.")
  tab.click("Open Chorus")
  tab.type("Bars in the shot", "4")
  join_verse(tab)
  expect tab.texts(css(".opener small")) == ["bars 17 to 516"]
}

test "a joined shot keeps its picked rate, leaves the next as it was, and can be joined again" {
  tab = open_verse_and_chorus()
  tab.click("Add a shot")
  tab.type("Name", "Outro")
  tab.type("The fastest line", "Hold me")
  tab.click("Open Verse")
  tab.click("Pick 60 fps")
  tab.click("Join with next")
  expect rows(tab) == [
    "Verse | bars 17 to 28 | 60 fps · 1/100 s · song at 5/2× · cue 0:40.500",
    "Outro | bars 29 to 32 | 100 fps · 1/100 s · song at 25/6× · cue 1:14.786",
  ]
  expect each_take(tab) == "16.0 s" and total(tab) == "The camera rolls for 1 min 8.6 s in all."
  tab.click("Join with next")
  expect rows(tab) == ["Verse | bars 17 to 32 | 60 fps · 1/100 s · song at 5/2× · cue 0:40.500"]
  expect cue_times(tab)[2] == "1:31.929"
    and total(tab) == "The camera rolls for 1 min 1.7 s in all."
}

// Five syllables in two beats at 84 BPM come at 3.5 a second, so she can sing them at up to 2×.
// This camera has no rate between 30 and 50 fps.
test "a joined shot is slowed to the other's line if that's faster, whatever was picked" {
  tab = open_verse_and_chorus()
  tab.type("Beats that it spans", "2")
  tab.click("Open Verse")
  tab.click("Pick 60 fps")
  tab.click("Join with next")
  expect tab.is_visible(
    "Joined “Verse” and “Chorus”. It took the line of “Chorus”, which is faster."
  )
  expect tab.value("The fastest line") == "Hold me in the gold"
  expect dials(tab) == ["30 fps", "1/50 s", "5/4×"]
}

test "the faster line brings its corrected count, which is still for just its words" {
  line = "Every day, every day, every day"
  tab = open_tab("/")
  tab.type("Name", "Verse")
  tab.click("Add a shot")
  tab.type("Name", "Chorus")
  tab.click("Lyric")
  tab.type("The fastest line", line)
  tab.type("Its syllables", "9")
  join_verse(tab)
  expect tab.value("The fastest line") == line and tab.value("Beats that it spans") == "4"
  expect tab.value("Its syllables") == "9" and dials(tab)[0] == "50 fps"
  add_to_line(tab, " oh")
  expect dials(tab).is_empty() and tab.has_text(css("#reason"), "The guess for these words is 13.")
  erase(tab, 3)
  expect tab.value("Its syllables") == "9"
}

test "a joined shot has to be steady under the lamps of both sets" {
  tab = open_verse_and_chorus()
  tab.click("Lights")
  tab.click("Remove lamp 1")
  tab.click("Add Lamps on 60 Hz mains")
  expect not total(tab).contains("leaves out")
  join_verse(tab)
  expect tab.is_visible("Joined “Verse” and “Chorus”. It gained 1 lamp from the other set.")
  expect tab.texts(css(".lamps b")) == ["Lamps on 50 Hz mains", "Lamps on 60 Hz mains"]
  expect rows(tab) == ["Verse | bars 17 to 28 | The lamps must change"]
}

test "a refused join names each shot that needs its line or its count" {
  tab = open_verse()
  tab.click("Lyric")
  tab.type("The fastest line", "きらきら")
  tab.click("Add a shot")
  tab.click("Open Verse")
  expect_refusal(
    tab,
    "“Verse” needs its count and “Shot 2” needs its line before the shots can be joined.",
  )
}

test "a join in the middle of the list stays open in its place, and names shots as they were" {
  tab = open_tab("/")
  tab.click("Lyric")
  for _ in 0..2 {
    tab.click("Add a shot")
    tab.type("The fastest line", "Oh")
  }

  tab.click("Add a shot")
  tab.click("Open Shot 2")
  tab.click("Join with next")
  expect tab.is_visible("Joined “Shot 2” and “Shot 3”.")
  expect tab.texts(css(".opener small")) == ["bars 1 to 8", "bars 9 to 24", "bars 25 to 32"]
  expect open_title(tab) == "Shot 2"
}

test "on a phone, the button can be reached with no sideways scrolling" {
  set_time_limit(120s)
  tab = open_verse_and_chorus()
  tab.resize(390, 800)
  button = tab.bounding_box("Join with next")
  expect 0.0 <= button.x and button.x + button.width <= 390.0
  expect not tab.overflows_horizontally(css("html"))
  join_verse(tab)
  expect rows(tab) == [joined_row]
}
