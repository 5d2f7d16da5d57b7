import test_tabs { open_tab }
import ./helpers {
  address_of, ballad_named, bring_back, dials, earlier_shots, open_title, open_with_clashing_lamps,
  open_with_twenty_kept,
}
import ./rules/shot { Shot }

with test_tabs

test "Undo brings back the director's own shot, even after a double click on an example" {
  tab = open_tab("/")
  tab.click("A breath")
  tab.double_click("Rap verse")
  tab.click("Undo")
  expect dials(tab)[0] == "30 fps"
}

test "Undo takes back a typical camera that replaced her own" {
  tab = open_tab("/")
  tab.click("Camera")
  tab.click("Phone")
  expect not tab.is_visible("Undo") and not tab.is_visible("Earlier shots")
  tab.click("72")
  tab.click("Cinema")
  tab.click("Undo")
  expect tab.is_checked("72") and tab.is_checked("240")
}

test "Undo goes away once something else is changed, so that it can't erase that" {
  tab = open_with_clashing_lamps()
  tab.click("Go flicker-free: Lamps on 50 Hz mains")
  expect tab.is_visible("Undo")
  tab.click("Add Video wall")
  expect not tab.is_visible("Undo")
}

test "bringing back one of twenty lists, and pressing Undo, loses none" {
  set_time_limit(120s)
  tab = open_tab("/")
  for name in 1..=21 {
    tab.click("Ballad")
    tab.type("Name", "{name}")
  }

  twenty = List.filled_by(20, at => ballad_named("{20 - at}"))
  for name in ["1", "10"] {
    bring_back(tab, ballad_named(name))
    expect open_title(tab) == name
    tab.click("Undo")
    expect open_title(tab) == "21" and earlier_shots(tab) == twenty
  }

  tab.reload()
  expect open_title(tab) == "21" and earlier_shots(tab) == twenty
}

test "Undo loses no list when a copy was brought back, or when a link was open" {
  tab = open_with_twenty_kept()
  tab.type("Name", "Mine")
  tab.click("Add a shot")
  tab.click("Remove Shot 2")
  before = earlier_shots(tab)
  bring_back(tab, before[0])
  expect earlier_shots(tab) == [ballad_named("Mine")] + before[1..20]
  tab.click("Undo")
  expect earlier_shots(tab) == before
  tab.visit(address_of(Shot { name: "Linked" }))
  bring_back(tab, ballad_named("#10#"))
  tab.click("Undo")
  tab.reload()
  expect open_title(tab) == "Linked" and earlier_shots(tab) == [ballad_named("Mine")] + before
}

test "Undo keeps what another tab has set aside meanwhile" {
  tab = open_with_twenty_kept()
  tab.type("Name", "Mine")
  before = earlier_shots(tab)
  bring_back(tab, ballad_named("#1#"))
  other = open_tab("/")
  other.click("Add a shot")
  other.click("Remove Shot 2")
  tab.click("Undo")
  expect earlier_shots(tab) == ["2 shots at 84 BPM: #1#, Shot 2"] + before
}
