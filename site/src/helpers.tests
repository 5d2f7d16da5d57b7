import json
import test_tabs { BrowserTab, css }
import ./rules/shot { Shot }

// The card's camera speed, shutter and playback speed, or nothing if there's no card.
pub fn dials(tab: BrowserTab) -> List<Text> {
  var figures = tab.texts(css(".figure"))
  figures.truncate(3)
  figures
}

pub fn address_of(shot: Shot) -> Text { "/?shot={json.encode(shot).percent_encode()}" }

// The card's cue, first bar and out.
pub fn cue_times(tab: BrowserTab) -> List<Text> { tab.texts(css(".figure"))[6..] }
