import test_tabs { css, open_tab }

with test_tabs

// Six frames at 50 fps hold twelve pulses, and the shutter is open for every other one.
test "the card's shutter is drawn over whole pulses" {
  tab = open_tab("/")
  expect tab.texts(css(".lane b")) == ["1 pulse a frame"]
  expect tab.texts(css(".frames li")) == ["100%", "100%", "100%", "100%", "100%", "100%"]
  expect tab.attribute(css(".lane svg"), "viewBox") == "0 -0.15 12 1.15"
  expect tab.count(css(`.open[x="10"][width="1"]`)) == 1
  expect tab.count(css(`.shut[x="11"][width="1"]`)) == 1
}

// At 72 fps and 90°, the shutter spans 25/72 of a pulse. These shares were summed numerically.
test "the look exactly as asked can flicker" {
  tab = open_tab("/")
  tab.click("Underwater")
  tab.click("Crisp")
  tab.click("Exactly as asked")
  expect tab.has_text(css("#catch"), "At 72 fps and 1/288 s, the shutter cuts a pulse short")
  expect tab.texts(css(".lane b")) == ["≈0.35 pulses a frame"]
  expect tab.texts(css(".frames li")) == ["62%", "175%", "22%", "144%", "111%", "40%"]
}

test "each lamp has a lane, and with no lamps there's nothing to draw" {
  tab = open_tab("/")
  tab.click("Lights")
  tab.click("Add Video wall")
  expect tab.texts(css(".lane b")) == ["≈1.04 pulses a frame", "40 pulses a frame"]
  expect tab.is_visible("What the shutter catches")
  tab.click("Remove lamp 2")
  tab.click("Remove lamp 1")
  expect not tab.is_visible("What the shutter catches")
}

test "the look as asked is never taken for advice, and has to suit every lamp" {
  tab = open_tab("/")
  tab.type("Final rate of the video", "25 fps")
  tab.click("Lights")
  tab.click("Add Fairy lights on 50 Hz")
  expect tab.texts(css("#catch"))
    == ["At 50 fps and 1/50 s, the shutter spans whole pulses, so every frame gets the same light."]
  tab.click("Exactly as asked")
  expect tab.texts(css("#catch")) == [
    "This is the exact look that you asked for, and isn't advice. At 50 fps and 1/100 s, the shutter cuts a pulse short, so the light depends on just when it opens.",
  ]
}
