import json
import test_tabs { BrowserTab, css, open_tab }
import ../helpers {
  address_of, bring_back, chorus_row, copy_link, cue_times, dials, earlier_shots, newest,
  open_verse_and_chorus, rows, total, verse_row,
}
import ../likely { likely_shot }
import ../model
import ../rules/fraction

with test_tabs

// The address of a shot that's picked at 60 fps, for a 25 fps video.
fn shared_address() -> Text {
  tab = open_tab("/", browser: "director")
  tab.type("Final rate of the video", "25 fps")
  tab.click("Pick 60 fps")
  tab.click("Lyric")
  tab.type("The fastest line", "Salt & 100% \"sea\" #1?")
  tab.type("Its syllables", "4")
  address = copy_link(tab, "Link")
  tab.close()
  address
}

test "the card is copied as text" {
  tab = open_tab("/")
  tab.click("Copy")
  expect tab.copied() == """
    Camera speed: 50 fps (for a 24 fps video)
    Shutter: 1/100 s (an angle of 180°)
    Song playback: 25/12× (≈208.3333% of normal speed)
    Light lost: 1.1 stops (needs ≈2.08× a normal shot's light)
    Each take: 13.7 s (with the count-in, for 22.9 s on screen)
    Tempo on set: 175 BPM (5.2 syllables a second; her limit is 7)
    Cue: 0:00.000 (after a wait of 2.743 s)
    First bar: 0:00.000 (where bar 1 starts)
    Out: 0:22.857 (where bar 8 ends)
    For 8 bars at 84 BPM, after 2 bars of count-in. Lamps that pulse: Lamps on 50 Hz mains.
    """
}

type RefusingClipboard {}

RefusingClipboard is Copier {
  fn write(self, _text: Str) -> Copier.write { :refused }
}

test "a browser that won't copy is reported, and the page never says that it copied"
    with Copier = RefusingClipboard {} {
  tab = open_tab("/")
  for button in ["Copy", "Link", "Copy the list", "Link the list"] {
    always(() => not tab.screen().contains("Copied"), () => tab.click(button))
    expect tab.is_visible("This browser wouldn't copy it.") and tab.copied() is none
    tab.click("Dismiss")
    expect not tab.is_visible("This browser wouldn't copy it.")
  }
}

test "a copy that worked is confirmed" {
  (button, confirmation) = each(
    ("Copy", "Copied the card."),
    ("Link", "Copied a link to this shot."),
    ("Copy the list", "Copied the list."),
    ("Link the list", "Copied a link to the list."),
  )
  tab = open_tab("/")
  tab.click(button)
  expect tab.is_visible(confirmation) and not tab.is_visible("This browser wouldn't copy it.")
}

test "a printout has the card and its conditions, and no questions" {
  tab = open_tab("/")
  expect tab.is_visible("Drifting") and not tab.is_visible(css(".conditions"))
  tab.set_printing(true)
  expect tab.is_visible("50 fps") and tab.is_visible(css(".conditions"))
  expect not tab.is_visible("Drifting") and not tab.is_visible("Copy")
}

test "the shot is still there after a reload" {
  tab = open_tab("/")
  tab.click("A breath")
  tab.reload()
  expect dials(tab)[0] == "30 fps"
}

test "a link shows the same card elsewhere, and leaves the reader's own shot alone" {
  address = shared_address()
  tab = open_tab("/")
  tab.click("A breath")
  tab.visit(address)
  expect dials(tab) == ["60 fps", "1/100 s", "12/5×"]
  tab.click("Lyric")
  expect tab.value("The fastest line") == "Salt & 100% \"sea\" #1?"
  tab.visit("/")
  expect dials(tab)[0] == "30 fps"
}

test "an edit makes a linked shot the reader's own" {
  tab = open_tab(shared_address())
  tab.click("Back to the best match")
  tab.reload()
  expect dials(tab) == ["50 fps", "1/100 s", "2×"]
}

test "a link that's cut short or out of range is reported" {
  address = shared_address()
  tab = open_tab(each(address.first_bytes(200), address.replace("84.0", "0")))
  expect tab.has_text(css(".alert"), "That link couldn't be read")
  tab.click("A breath")
  expect tab.count(css(".alert")) == 0
}

test "a link whose lamps were cut out is reported, and the whole link isn't" {
  tab = open_tab("/")
  address = copy_link(tab, "Link")
  tab.visit(address.replace(`,"lamps":[{"kind":"mains_50","pulses":100}]`.percent_encode(), ""))
  expect tab.has_text(css(".alert"), "That link couldn't be read")
  tab.visit(address)
  expect tab.count(css(".alert")) == 0 and dials(tab) == ["50 fps", "1/100 s", "25/12×"]
}

// Each way to leave one member out of an object, at any depth.
fn with_one_cut(tree: json.Tree) -> List<json.Tree> {
  var cuts = List<json.Tree>()
  for member in tree.root().as_object() else json.no_members {
    var without = copy tree
    inner = without.remove(member.name) else panic("{member.name} is a member")
    cuts.push(without)
    for part in with_one_cut(inner) {
      var changed = copy tree
      _ = changed.put(member.name, part)
      cuts.push(changed)
    }
  }

  if tree is :list(items) {
    for at, item in items {
      for part in with_one_cut(item) { cuts.push(:list(items[..at] + [part] + items[at + 1..])) }
    }
  }

  cuts
}

// A shot with no picked rate has never had one in its link.
test "a link that lacks any answer is reported, and one that has them all opens" {
  set_time_limit(120s)
  shot = Shot { ..likely_shot(u64(each(0..3))), picked_rate: none }
  whole = json.parse(json.encode(shot)).tree()
  tab = open_tab(address_of(shot))
  expect tab.count(css(".alert")) == 0 and tab.texts(css("#verdict")) == [model.verdict(shot)]
  cuts = with_one_cut(whole)
  expect cuts.size == 25 + 2 * shot.lamps.size
  for cut in cuts {
    tab.visit("/?shot={cut.json().percent_encode()}")
    expect tab.has_text(css(".alert"), "That link couldn't be read")
  }
}

test "a link holds every answer, and a copy has the whole card" {
  shot = likely_shot(u64(each(0..20)))
  plan = model.advice(shot) else return
  tab = open_tab(address_of(shot))
  expect copy_link(tab, "Link") == address_of(shot)
  tab.click("Copy")
  expect (tab.copied() else "").starts_with("{model.card(shot, plan).join("\n")}\nFor ")
}

test "a link that can't be read shows the reader's own shot, and leaves it saved" {
  tab = open_tab("/")
  tab.click("A breath")
  tab.visit("/?shot=broken")
  expect dials(tab)[0] == "30 fps"
  tab.visit("/")
  expect dials(tab)[0] == "30 fps"
}

// The proofs are about answers that meet their types' rules, so a link mustn't get others in.
test "a link with an answer that the questions wouldn't take is refused" {
  (good, bad) = each(
    (`"pulses":100`, `"pulses":96`),
    (`"final_rate":"fps_24"`, `"final_rate":"fps_240"`),
    (`"singer_pace":7.0`, `"singer_pace":20.1`),
    (`"top_rate":120`, `"top_rate":1001`),
    (`"top":60,"bottom":1`, `"top":120,"bottom":2`),
    (`"top":60,"bottom":1`, `"top":1,"bottom":0`),
  )

  text = json.encode(Shot { picked_rate: fraction.whole(60) })
  expect dials(open_tab("/?shot={text.percent_encode()}"))[0] == "60 fps"
  tab = open_tab("/?shot={text.replace(good, bad).percent_encode()}")
  expect tab.has_text(css(".alert"), "That link couldn't be read") and dials(tab)[0] == "50 fps"
}

test "with two tabs open, each keeps its own card and the last edit is saved" {
  (first, second) = (open_tab("/"), open_tab("/"))
  first.click("A breath")
  second.click("Underwater")
  expect dials(first)[0] == "30 fps" and dials(second)[0] == "60 fps"
  expect dials(open_tab("/"))[0] == "60 fps"
  first.click("Crisp")
  second.reload()
  expect dials(second) == ["30 fps", "1/100 s", "5/4×"]
}

// The page wrote this when every line had a count, and this one's was guessed. Don't regenerate it.
const old_shot = `{"feel":"drifting","blur":"natural","final_rate":"fps_24","song":{"tempo":84.0,"beats_per_bar":4,"bars":8,"count_in_bars":2},"lyric":{"words":"きみのなまえをよんでいるよ","syllables":1,"beats":4,"singer_pace":7.0},"camera":{"rate_control":"listed","rates":["fps_24","fps_25","fps_30","fps_50","fps_60","fps_100","fps_120"],"top_rate":120,"shutter_control":"times","times":["one_over_30","one_over_40","one_over_50","one_over_60","one_over_80","one_over_100","one_over_125","one_over_160","one_over_200","one_over_250","one_over_320","one_over_400","one_over_500","one_over_640","one_over_800","one_over_1000","one_over_2000"],"angles":["degrees_45","degrees_90","degrees_144","degrees_172_8","degrees_180","degrees_270","degrees_360"]},"lamps":[{"kind":"mains_50","pulses":100}]}`

test "a shot that an earlier page linked, saved or set aside keeps its count and its card" {
  tab = open_tab("/")
  match each("linked", "saved", "set aside") {
    "linked" => tab.visit("/?shot={old_shot.percent_encode()}")
    "saved" => {
      tab.store(:local, "shot", old_shot)
      tab.reload()
    }
    else => {
      tab.store(:local, "earlier", `{"shots":[` + old_shot + "]\}")
      expect earlier_shots(tab).size == 1
      bring_back(tab, newest)
    }
  }

  tab.click("Lyric")
  expect tab.value("The fastest line") == "きみのなまえをよんでいるよ"
  expect tab.value("Its syllables") == "1" and dials(tab) == ["50 fps", "1/100 s", "25/12×"]
}

test "what an earlier page saved and set aside outlasts the first edit, and isn't written over" {
  earlier = `{"shots":[` + old_shot.replace("84.0", "61.0") + "]\}"
  tab = open_tab("/")
  tab.store(:local, "shot", old_shot)
  tab.store(:local, "earlier", earlier)
  tab.reload()
  tab.click("Graceful")
  tab.click("Rap verse")
  tab.reload()
  expect earlier_shots(tab) == [
    "Graceful at 84 BPM: “きみのなまえをよんでいるよ”",
    "Drifting at 61 BPM: “きみのなまえをよんでいるよ”",
  ]
  expect tab.stored(:local, "shot") == old_shot and tab.stored(:local, "earlier") == earlier
}

test "a link that the old page made of the Ballad is the Ballad" {
  ballad = old_shot.replace(
    `きみのなまえをよんでいるよ","syllables":1`,
    `I keep falling through the light","syllables":7`,
  )
  tab = open_tab("/?shot={ballad.percent_encode()}")
  expect tab.count(css(".alert")) == 0
  expect tab.screen().cut('\n').1 == open_tab("/").screen().cut('\n').1
  expect cue_times(tab) == ["0:00.000", "0:00.000", "0:22.857"]
  expect total(tab) == "The camera rolls for 41.1 s in all."
}

test "the list is copied and linked whole, from a shot that has no card" {
  tab = open_verse_and_chorus()
  tab.type("Her top pace, in syllables a second", "3")
  tab.click("Open Verse")
  tab.click("Copy the list")
  expect tab.copied() == """
    Verse: bars 17 to 24, 3 takes
    No card: The lyric is too fast to sing

    Chorus: bars 25 to 28, 5 takes
    Camera speed: 60 fps (for a 24 fps video)
    Shutter: 1/100 s (an angle of 216°)
    Song playback: 5/2× (250% of normal speed)
    Light lost: 1.1 stops (needs ≈2.08× a normal shot's light)
    Each take: 6.9 s (with the count-in, for 11.4 s on screen)
    Tempo on set: 210 BPM (2.2 syllables a second; her limit is 3)
    Cue: 1:03.357 (where the count-in starts)
    First bar: 1:09.071 (where bar 25 starts)
    Out: 1:20.500 (where bar 28 ends)
    For 4 bars at 84 BPM, after 2 bars of count-in. Lamps that pulse: Lamps on 50 Hz mains.

    The camera rolls for 34.3 s in all. That leaves out 1 shot with no card.
    """

  crew = open_tab(copy_link(tab, "Link the list"), browser: "crew")
  expect rows(crew).size == 2 and rows(crew) == rows(tab) and crew.count(css(".alert")) == 0
}

test "the card's own Copy and Link cover just its shot" {
  tab = open_verse_and_chorus()
  tab.click("Copy")
  expect (tab.copied() else "").starts_with("Camera speed: 100 fps")
  expect tab.copied()?.lines().size == 10
  crew = open_tab(copy_link(tab, "Link"), browser: "crew")
  expect rows(crew) == [chorus_row] and total(crew) == "The camera rolls for 20.6 s in all."
}

test "a list's link opens in a tab that already has the page, and only an edit saves it" {
  address = copy_link(open_verse_and_chorus(), "Link the list")
  tab = open_tab("/", browser: "crew")
  tab.click("A breath")
  own = rows(tab)
  tab.visit(address)
  tab.click("Open Chorus")
  expect rows(tab) == [verse_row, chorus_row] and tab.address() == address
  tab.back()
  expect rows(tab) == own
  tab.forward()
  tab.type("Takes", "4")
  expect tab.address() == "/"
  tab.reload()
  expect rows(tab) == [verse_row, chorus_row] and tab.value("Takes") == "4"
  expect earlier_shots(tab).size == 1
  bring_back(tab, newest)
  expect rows(tab) == own
}

test "a list's link that lacks an answer is reported, and one with a new shot isn't" {
  tab = open_verse_and_chorus()
  tab.click("Add a shot")
  address = copy_link(tab, "Link the list")
  crew = open_tab(address, browser: "crew")
  expect rows(crew).size == 3 and crew.count(css(".alert")) == 0
  for answer in [
    `"syllables":5,`,
    `"takes":3,`,
    `"top_rate":120,`,
    `{"kind":"mains_50","pulses":100}`,
  ] {
    crew.visit(address.replace(answer.percent_encode(), ""))
    expect crew.has_text(css(".alert"), "That link couldn't be read") and rows(crew).size == 1
  }
}

test "a list's link keeps any name, and is reported wherever it's cut short" {
  name = "1+1 = 100% \"き\" #1?&"
  tab = open_tab("/")
  tab.type("Name", name)
  address = copy_link(tab, "Link the list")
  crew = open_tab(address, browser: "crew")
  expect crew.value("Name") == name
  inside_a_letter = address.cut_text("%81").0.size
  for size in [7, inside_a_letter, inside_a_letter + 1, address.size - 1] {
    crew.visit(address.first_bytes(size))
    expect crew.has_text(css(".alert"), "That link couldn't be read")
  }
}
