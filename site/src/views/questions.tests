import test_tabs { css, open_tab }

with test_tabs

test "the answers that all shots share are set apart from the rest" {
  tab = open_tab("/")
  (topic, common, own) = each(
    ("Feel", "Final rate of the video", "How slowly should she move?"),
    ("Song", "Tempo in BPM", "Start bar"),
    ("Song", "Beats in a bar", "Bars in the shot"),
    ("Song", "Bar 1 starts at", "Bars of count-in"),
    ("Lyric", "Her top pace", "The fastest line"),
    ("Camera", "Its frame rates", "Takes"),
  )

  tab.click(topic)
  expect tab.is_visible("Shared by all shots") and tab.has_text(css(".shared"), common)
  expect tab.has_text(css(".questions"), own) and not tab.has_text(css(".shared"), own)
}

test "takes and names are kept to their limits" {
  tab = open_tab("/")
  tab.type("Takes", "100")
  tab.press("tab")
  expect tab.value("Takes") == "3" and tab.is_visible("1 to 99")
  expect tab.screen().contains("Takes: Value must be less than or equal to 99.")
  tab.paste("Name", "🎬".repeat(40))
  tab.press("tab")
  tab.paste("Name", "a")
  tab.press("tab")
  tab.reload()
  expect tab.value("Name") == "🎬".repeat(40)
}
