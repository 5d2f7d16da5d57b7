import test_tabs { BrowserTab, css }

// The card's camera speed, shutter and playback speed, or nothing if there's no card.
pub fn dials(tab: BrowserTab) -> List<Text> {
  var figures = tab.texts(css(".figure"))
  figures.truncate(3)
  figures
}
