import json
import test_tabs { css, open_tab }
import ./helpers {
  address_of, bring_back, chorus_row, copy_link, dials, earlier_shots, newest,
  open_verse_and_chorus, rows, verse_row,
}
import ./likely { likely_shot }
import ./model
import ./rules/fraction
import ./rules/shot { Shot }

with test_tabs

// The address of a shot that's picked at 60 fps, for a 25 fps video.
fn shared_address() -> Text {
  tab = open_tab("/", browser: "director")
  tab.type("Final rate of the video", "25 fps")
  tab.click("Pick 60 fps")
  tab.click("Lyric")
  tab.type("The fastest line", "Salt & 100% \"sea\" #1?")
  tab.type("Its syllables", "4")
  address = copy_link(tab, "Link")
  tab.close()
  address
}

test "a link shows the same card elsewhere, and leaves the reader's own shot alone" {
  address = shared_address()
  tab = open_tab("/")
  tab.click("A breath")
  tab.visit(address)
  expect dials(tab) == ["60 fps", "1/100 s", "12/5×"]
  tab.click("Lyric")
  expect tab.value("The fastest line") == "Salt & 100% \"sea\" #1?"
  tab.visit("/")
  expect dials(tab)[0] == "30 fps"
}

test "an edit makes a linked shot the reader's own" {
  tab = open_tab(shared_address())
  tab.click("Back to the best match")
  tab.reload()
  expect dials(tab) == ["50 fps", "1/100 s", "2×"]
}

test "a link that's cut short or out of range is reported" {
  address = shared_address()
  tab = open_tab(each(address.first_bytes(200), address.replace("84.0", "0")))
  expect tab.has_text(css(".alert"), "That link couldn't be read")
  tab.click("A breath")
  expect tab.count(css(".alert")) == 0
}

test "a link whose lamps were cut out is reported, and the whole link isn't" {
  tab = open_tab("/")
  address = copy_link(tab, "Link")
  tab.visit(address.replace(`,"lamps":[{"kind":"mains_50","pulses":100}]`.percent_encode(), ""))
  expect tab.has_text(css(".alert"), "That link couldn't be read")
  tab.visit(address)
  expect tab.count(css(".alert")) == 0 and dials(tab) == ["50 fps", "1/100 s", "25/12×"]
}

// Each way to leave one member out of an object, at any depth.
fn with_one_cut(tree: json.Tree) -> List<json.Tree> {
  var cuts = List<json.Tree>()
  for member in tree.root().as_object() else json.no_members {
    var without = copy tree
    inner = without.remove(member.name) else panic("{member.name} is a member")
    cuts.push(without)
    for part in with_one_cut(inner) {
      var changed = copy tree
      _ = changed.put(member.name, part)
      cuts.push(changed)
    }
  }

  if tree is :list(items) {
    for at, item in items {
      for part in with_one_cut(item) { cuts.push(:list(items[..at] + [part] + items[at + 1..])) }
    }
  }

  cuts
}

// A shot with no picked rate has never had one in its link.
test "a link that lacks any answer is reported, and one that has them all opens" {
  set_time_limit(120s)
  shot = Shot { ..likely_shot(u64(each(0..3))), picked_rate: none }
  whole = json.parse(json.encode(shot)).tree()
  tab = open_tab(address_of(shot))
  expect tab.count(css(".alert")) == 0 and tab.texts(css("#verdict")) == [model.verdict(shot)]
  cuts = with_one_cut(whole)
  expect cuts.size == 25 + 2 * shot.lamps.size
  for cut in cuts {
    tab.visit("/?shot={cut.json().percent_encode()}")
    expect tab.has_text(css(".alert"), "That link couldn't be read")
  }
}

test "a link that can't be read shows the reader's own shot, and leaves it saved" {
  tab = open_tab("/")
  tab.click("A breath")
  tab.visit("/?shot=broken")
  expect dials(tab)[0] == "30 fps"
  tab.visit("/")
  expect dials(tab)[0] == "30 fps"
}

// The proofs are about answers that meet their types' rules, so a link mustn't get others in.
test "a link with an answer that the questions wouldn't take is refused" {
  (good, bad) = each(
    (`"pulses":100`, `"pulses":96`),
    (`"final_rate":"fps_24"`, `"final_rate":"fps_240"`),
    (`"singer_pace":7.0`, `"singer_pace":20.1`),
    (`"top_rate":120`, `"top_rate":1001`),
    (`"top":60,"bottom":1`, `"top":120,"bottom":2`),
    (`"top":60,"bottom":1`, `"top":1,"bottom":0`),
  )

  text = json.encode(Shot { picked_rate: fraction.whole(60) })
  expect dials(open_tab("/?shot={text.percent_encode()}"))[0] == "60 fps"
  tab = open_tab("/?shot={text.replace(good, bad).percent_encode()}")
  expect tab.has_text(css(".alert"), "That link couldn't be read") and dials(tab)[0] == "50 fps"
}

test "a list's link opens in a tab that already has the page, and only an edit saves it" {
  address = copy_link(open_verse_and_chorus(), "Link the list")
  tab = open_tab("/", browser: "crew")
  tab.click("A breath")
  own = rows(tab)
  tab.visit(address)
  tab.click("Open Chorus")
  expect rows(tab) == [verse_row, chorus_row] and tab.address() == address
  tab.back()
  expect rows(tab) == own
  tab.forward()
  tab.type("Takes", "4")
  expect tab.address() == "/"
  tab.reload()
  expect rows(tab) == [verse_row, chorus_row] and tab.value("Takes") == "4"
  expect earlier_shots(tab).size == 1
  bring_back(tab, newest)
  expect rows(tab) == own
}

test "a list's link that lacks an answer is reported, and one with a new shot isn't" {
  tab = open_verse_and_chorus()
  tab.click("Add a shot")
  address = copy_link(tab, "Link the list")
  crew = open_tab(address, browser: "crew")
  expect rows(crew).size == 3 and crew.count(css(".alert")) == 0
  for answer in [
    `"syllables":5,`,
    `"takes":3,`,
    `"top_rate":120,`,
    `{"kind":"mains_50","pulses":100}`,
  ] {
    crew.visit(address.replace(answer.percent_encode(), ""))
    expect crew.has_text(css(".alert"), "That link couldn't be read") and rows(crew).size == 1
  }
}

test "a list's link keeps any name, and is reported wherever it's cut short" {
  name = "1+1 = 100% \"き\" #1?&"
  tab = open_tab("/")
  tab.type("Name", name)
  address = copy_link(tab, "Link the list")
  crew = open_tab(address, browser: "crew")
  expect crew.value("Name") == name
  inside_a_letter = address.cut_text("%81").0.size
  for size in [7, inside_a_letter, inside_a_letter + 1, address.size - 1] {
    crew.visit(address.first_bytes(size))
    expect crew.has_text(css(".alert"), "That link couldn't be read")
  }
}
