import json
import test_tabs { BrowserTab, css, open_tab }
import ./rules/shot { Shot }

// The card's camera speed, shutter and playback speed, or nothing if there's no card.
pub fn dials(tab: BrowserTab) -> List<Text> {
  var figures = tab.texts(css(".figure"))
  figures.truncate(3)
  figures
}

pub fn address_of(shot: Shot) -> Text { "/?shot={json.encode(shot).percent_encode()}" }

// The card's cue, first bar and out.
pub fn cue_times(tab: BrowserTab) -> List<Text> { tab.texts(css(".figure"))[6..] }

// Each row of the list, as its name, its bars and its settings or what stops it.
pub fn rows(tab: BrowserTab) -> List<Text> {
  tab.texts(css(".opener > *")).chunks(3).map(parts => parts.join(" | "))
}

pub fn total(tab: BrowserTab) -> Text { tab.texts(css("#total"))[0] }

pub const verse_row = "Verse | bars 17 to 24 | 50 fps · 1/100 s · song at 25/12× · cue 0:40.500"
pub const chorus_row = "Chorus | bars 25 to 28 | 100 fps · 1/100 s · song at 25/6× · cue 1:03.357"

// The Ballad, moved to bar 17 of a recording whose bar 1 starts at half a second.
pub fn open_verse() -> BrowserTab {
  tab = open_tab("/")
  tab.click("Song")
  tab.type("Bar 1 starts at, in seconds", "0.5")
  tab.type("Start bar", "17")
  tab.type("Name", "Verse")
  tab
}

pub fn make_chorus(tab: BrowserTab) {
  tab.type("Name", "Chorus")
  tab.type("Takes", "5")
  tab.click("Feel")
  tab.click("Weightless")
  tab.click("Song")
  tab.type("Bars in the shot", "4")
  tab.click("Lyric")
  tab.type("The fastest line", "Hold me in the gold")
  tab.type("Beats that it spans", "8")
}

// Chorus is open, at the lyric.
pub fn open_verse_and_chorus() -> BrowserTab {
  tab = open_verse()
  tab.click("Add a shot")
  make_chorus(tab)
  tab
}
