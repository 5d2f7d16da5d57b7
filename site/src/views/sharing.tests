import test_tabs { css, open_tab }
import ../helpers { address_of, chorus_row, copy_link, open_verse_and_chorus, rows, total }
import ../likely { likely_shot }
import ../model

with test_tabs

test "the card is copied as text" {
  tab = open_tab("/")
  tab.click("Copy")
  expect tab.copied() == """
    Camera speed: 50 fps (for a 24 fps video)
    Shutter: 1/100 s (an angle of 180°)
    Song playback: 25/12× (≈208.3333% of normal speed)
    Light lost: 1.1 stops (needs ≈2.08× a normal shot's light)
    Each take: 13.7 s (with the count-in, for 22.9 s on screen)
    Tempo on set: 175 BPM (5.2 syllables a second; her limit is 7)
    Cue: 0:00.000 (after a wait of 2.743 s)
    First bar: 0:00.000 (where bar 1 starts)
    Out: 0:22.857 (where bar 8 ends)
    For 8 bars at 84 BPM, after 2 bars of count-in. Lamps that pulse: Lamps on 50 Hz mains.
    """
}

type RefusingClipboard {}

RefusingClipboard is Copier {
  fn write(self, _text: Str) -> Copier.write { :refused }
}

test "a browser that won't copy is reported, and the page never says that it copied"
    with Copier = RefusingClipboard {} {
  tab = open_tab("/")
  for button in ["Copy", "Link", "Copy the list", "Link the list"] {
    always(() => not tab.screen().contains("Copied"), () => tab.click(button))
    expect tab.is_visible("This browser wouldn't copy it.") and tab.copied() is none
    tab.click("Dismiss")
    expect not tab.is_visible("This browser wouldn't copy it.")
  }
}

test "a copy that worked is confirmed" {
  (button, confirmation) = each(
    ("Copy", "Copied the card."),
    ("Link", "Copied a link to this shot."),
    ("Copy the list", "Copied the list."),
    ("Link the list", "Copied a link to the list."),
  )
  tab = open_tab("/")
  tab.click(button)
  expect tab.is_visible(confirmation) and not tab.is_visible("This browser wouldn't copy it.")
}

test "a printout has the card and its conditions, and no questions" {
  tab = open_tab("/")
  expect tab.is_visible("Drifting") and not tab.is_visible(css(".conditions"))
  tab.set_printing(true)
  expect tab.is_visible("50 fps") and tab.is_visible(css(".conditions"))
  expect not tab.is_visible("Drifting") and not tab.is_visible("Copy")
}

test "a link holds every answer, and a copy has the whole card" {
  shot = likely_shot(u64(each(0..20)))
  plan = model.advice(shot) else return
  tab = open_tab(address_of(shot))
  expect copy_link(tab, "Link") == address_of(shot)
  tab.click("Copy")
  expect (tab.copied() else "").starts_with("{model.card(shot, plan).join("\n")}\nFor ")
}

test "the list is copied and linked whole, from a shot that has no card" {
  tab = open_verse_and_chorus()
  tab.type("Her top pace, in syllables a second", "3")
  tab.click("Open Verse")
  tab.click("Copy the list")
  expect tab.copied() == """
    Verse: bars 17 to 24, 3 takes
    No card: The lyric is too fast to sing

    Chorus: bars 25 to 28, 5 takes
    Camera speed: 60 fps (for a 24 fps video)
    Shutter: 1/100 s (an angle of 216°)
    Song playback: 5/2× (250% of normal speed)
    Light lost: 1.1 stops (needs ≈2.08× a normal shot's light)
    Each take: 6.9 s (with the count-in, for 11.4 s on screen)
    Tempo on set: 210 BPM (2.2 syllables a second; her limit is 3)
    Cue: 1:03.357 (where the count-in starts)
    First bar: 1:09.071 (where bar 25 starts)
    Out: 1:20.500 (where bar 28 ends)
    For 4 bars at 84 BPM, after 2 bars of count-in. Lamps that pulse: Lamps on 50 Hz mains.

    The camera rolls for 34.3 s in all. That leaves out 1 shot with no card.
    """

  crew = open_tab(copy_link(tab, "Link the list"), browser: "crew")
  expect rows(crew).size == 2 and rows(crew) == rows(tab) and crew.count(css(".alert")) == 0
}

test "the card's own Copy and Link cover just its shot" {
  tab = open_verse_and_chorus()
  tab.click("Copy")
  expect (tab.copied() else "").starts_with("Camera speed: 100 fps")
  expect tab.copied()?.lines().size == 10
  crew = open_tab(copy_link(tab, "Link"), browser: "crew")
  expect rows(crew) == [chorus_row] and total(crew) == "The camera rolls for 20.6 s in all."
}
