// Saving when the browser's storage is nearly full. Some of these fill Chromium's own, where a
// still tab runs, since `set_storage_full` would refuse a shorter list too.
import random
import test_tabs { BrowserTab, css, open_tab }
import ./helpers {
  address_of, ballad_named, bring_back, dials, earlier_shots, oldest, open_still,
  open_with_twenty_kept, shot_count,
}
import ./rules/shot { Shot }

with test_tabs

// This leaves out a little for what Stet keeps there, which a test can't see.
const quota = 5 * 1024 * 1024 - 200

const unsaved = "Your changes couldn't be saved on this device."

// The room and the quota are in characters, and the Ballad takes about 800.
fn leave_room(tab: BrowserTab, room: Int) {
  tab.store(:local, "filler", "")
  used =
    tab.stored_keys(:local).sum(key => key.size + (tab.stored(:local, key) else "").char_count())
  tab.store(:local, "filler", "x".repeat(quota - used - room))
}

fn make_room(tab: BrowserTab) { tab.store(:local, "filler", none) }

fn ten_shots_and_no_room() -> BrowserTab {
  tab = open_still("/")
  for _ in 1..10 { tab.click("Add a shot") }
  leave_room(tab, 100)
  tab
}

fn expect_unsaved(tab: BrowserTab) {
  expect tab.is_visible(unsaved) and not tab.has_text(css("body"), "Earlier shots")
}

test "with no room for a copy, ten shots stay saved until there's room to set them aside" {
  set_time_limit(120s)
  tab = ten_shots_and_no_room()
  if each("example", "link") == "example" {
    tab.click("Rap verse")
    expect dials(tab) == ["40 fps", "144°", "8/5×"]
  } else {
    tab.visit(address_of(Shot { name: "Linked" }))
    tab.click("A breath")
    expect dials(tab) == ["30 fps", "1/50 s", "5/4×"]
  }

  expect_unsaved(tab)
  if each(false, true) {
    make_room(tab)
    tab.click("Crisp")
    expect not tab.is_visible(unsaved)
    tab.reload()
    expect tab.is_checked("Crisp") and shot_count(tab) == "1 shot"
    expect earlier_shots(tab).map(entry => entry.first_bytes(8)) == ["10 shots"]
  } else {
    tab.click("Crisp")
    expect_unsaved(tab)
    tab.reload()
    expect shot_count(tab) == "10 shots"
  }
}

test "a removal with no room for its copy isn't saved, and after Undo edits are saved again" {
  set_time_limit(120s)
  tab = ten_shots_and_no_room()
  tab.click("Remove Shot 3")
  expect_unsaved(tab)
  expect shot_count(tab) == "9 shots" and shot_count(open_still("/")) == "10 shots"
  tab.click("Undo")
  tab.click("Open Shot 1")
  tab.click("Crisp")
  expect not tab.is_visible(unsaved) and not tab.is_visible("Earlier shots")
  tab.reload()
  expect shot_count(tab) == "10 shots" and tab.is_checked("Crisp")
}

test "a copy that had to wait for room pushes out no list, then or later" {
  tab = open_with_twenty_kept()
  tab.click("Add a shot")
  twenty = earlier_shots(tab)
  tab.set_storage_full(true)
  tab.click("Remove Shot 2")
  expect tab.is_visible(unsaved) and earlier_shots(tab) == twenty
  tab.set_storage_full(false)
  tab.click("Crisp")
  tab.reload()
  expect earlier_shots(tab) == ["2 shots at 84 BPM: Shot 1, Shot 2"] + twenty
}

test "with storage full, a list that was never saved can still be brought back" {
  tab = open_with_twenty_kept()
  twenty = earlier_shots(tab)
  tab.set_storage_full(true)
  tab.type("Name", "Mine")
  tab.click("Rap verse")
  expect tab.is_visible(unsaved) and earlier_shots(tab) == [ballad_named("Mine")] + twenty
  bring_back(tab, ballad_named("Mine"))
  expect tab.value("Name") == "Mine" and earlier_shots(tab) == twenty
}

test "a tab that couldn't save doesn't erase what another saves once there's room" {
  tab = open_tab("/")
  tab.type("Name", "First")
  tab.set_storage_full(true)
  tab.click("Crisp")
  tab.click("Rap verse")
  tab.set_storage_full(false)
  other = open_tab("/")
  for name in ["Second", "Third"] {
    other.click("Ballad")
    other.type("Name", name)
  }

  tab.click("Smeared")
  tab.reload()
  expect earlier_shots(tab) == ["Third", "First", "Second", "First"].map(name => ballad_named(name))
}

// Each video has a tempo of its own, which no step changes.
fn videos_in_storage(tab: BrowserTab) -> List<Int> {
  stored = ["list", "earlier lists"].map(key => tab.stored(:local, key) else "").join("")
  List.filled_by(40, at => 31 + at).filter(tempo => stored.contains("\"tempo\":{tempo}.0"))
}

fn take_a_step(tab: BrowserTab, tempo: Int, edit dice: random.Rng) {
  match dice.below(9) {
    0 | 1 => {
      tab.click("Ballad")
      tab.click("Song")
      tab.type("Tempo in BPM", "{tempo}")
      for _ in 0..dice.below(4) { tab.click("Add a shot") }
    }
    2 => tab.click("Rap verse")
    3 => {
      tab.visit(address_of(Shot { name: "Linked" }))
      tab.click("Crisp")
    }
    4 => if shot_count(tab) != "1 shot" {
      tab.click(css(`.shots > :last-child [aria-label^=Remove]`))
    }
    5 => if tab.is_visible("Earlier shots") { bring_back(tab, oldest) }
    6 => tab.reload()
    else => tab.click("Add a shot")
  }

  if dice.below(4) == 0 and tab.is_visible("Undo") { tab.click("Undo") }
}

// No session replaces twenty lists, so none has a reason to go.
test "whatever two tabs do as storage fills and empties, a video that's been saved stays saved" {
  set_time_limit(240s)
  var dice = random.new(u64(each(0..8)))
  tabs = [open_still("/"), open_still("/")]
  var (at, known) = (0, List<Int>())
  for step in 0..24 {
    if dice.below(4) == 0 { at = 1 - at }
    match dice.below(6) {
      0 => leave_room(tabs[at], 100 + 400 * dice.below(4))
      1 => make_room(tabs[at])
      else => {}
    }

    take_a_step(tabs[at], 31 + step, edit dice)
    stored = videos_in_storage(tabs[at])
    expect known.filter(tempo => not stored.has(tempo)) == []
    known = stored
  }

  expect not known.is_empty()
}
