import test_tabs { css, open_tab }
import ../helpers { open_verse_and_chorus }

with test_tabs

test "the list's printout has every shot in order and the total, and the next has just the card" {
  tab = open_verse_and_chorus()
  tab.click("Add a shot")
  tab.click("Open Chorus")
  tab.click("Print the list")
  expect not tab.is_visible(css(".printed-list"))
  tab.set_printing(true)
  expect tab.texts(css("h2")) == [
    "Verse: bars 17 to 24, 3 takes",
    "Chorus: bars 25 to 28, 5 takes",
    "Shot 3: bars 29 to 32, 5 takes",
  ]
  expect tab.texts(css(".figure")).chunks(9).map(figures => figures.join(" | ")) == [
    "50 fps | 1/100 s | 25/12× | 1.1 stops | 13.7 s | 175 BPM | 0:40.500 | 0:46.214 | 1:09.071",
    "100 fps | 1/100 s | 25/6× | 1.1 stops | 4.1 s | 350 BPM | 1:03.357 | 1:09.071 | 1:20.500",
  ]
  expect tab.texts(css(".conditions")).size == 2
  expect tab.is_visible("No card: What's the fastest line?")
  expect tab.texts(css(".total"))
    == ["The camera rolls for 1 min 1.7 s in all. That leaves out 1 shot with no card."]
  tab.set_printing(false)
  tab.set_printing(true)
  expect tab.texts(css("h2, .title")) == ["Set card", "Chorus"]
}

test "the card's Print has just its shot, even straight after the list's" {
  tab = open_verse_and_chorus()
  tab.click("Print the list")
  tab.click("Print")
  tab.set_printing(true)
  expect tab.texts(css("h2, .title")) == ["Set card", "Chorus"]
}

test "a list with no card can be printed" {
  tab = open_tab("/")
  tab.click("Touring rig")
  tab.click("Print the list")
  tab.set_printing(true)
  expect tab.texts(css("h2")) == ["Shot 1: bars 1 to 8, 3 takes"]
  expect tab.is_visible("No card: The lamps must change")
}

test "the list's printout has a card's notes on its feel and its blur" {
  tab = open_tab("/")
  tab.click("Suspended")
  tab.click("Crisp")
  tab.click("Print the list")
  tab.set_printing(true)
  expect tab.texts(css(".printed-list .shortfall b, .printed-list .blur-note")) == [
    "You asked for 6×, and the nearest that works is 2.5×.",
    "Movement will blur more than you asked, since 216° is the nearest steady shutter to 90° at this rate.",
  ]
}
