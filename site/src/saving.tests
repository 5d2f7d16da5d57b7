// Saving when the browser's storage is nearly full. These tests fill Chromium's own, where a still
// tab runs, since `set_storage_full` would refuse a shorter list too.
import test_tabs { BrowserTab, css }
import ./helpers { address_of, dials, earlier_shots, open_still, shot_count }
import ./rules/shot { Shot }

with test_tabs

// This leaves out a little for what Stet keeps there, which a test can't see.
const quota = 5 * 1024 * 1024 - 200

const unsaved = "Your changes couldn't be saved on this device."

// The room and the quota are in characters, and the Ballad takes about 800.
fn leave_room(tab: BrowserTab, room: Int) {
  tab.store(:local, "filler", "")
  used =
    tab.stored_keys(:local).sum(key => key.size + (tab.stored(:local, key) else "").char_count())
  tab.store(:local, "filler", "x".repeat(quota - used - room))
}

fn make_room(tab: BrowserTab) { tab.store(:local, "filler", none) }

fn ten_shots_and_no_room() -> BrowserTab {
  tab = open_still("/")
  for _ in 1..10 { tab.click("Add a shot") }
  leave_room(tab, 100)
  tab
}

fn expect_unsaved(tab: BrowserTab) {
  expect tab.is_visible(unsaved) and not tab.has_text(css("body"), "Earlier shots")
}

test "with no room for a copy, ten shots stay saved until there's room to set them aside" {
  set_time_limit(120s)
  tab = ten_shots_and_no_room()
  if each("example", "link") == "example" {
    tab.click("Rap verse")
    expect dials(tab) == ["40 fps", "144°", "8/5×"]
  } else {
    tab.visit(address_of(Shot { name: "Linked" }))
    tab.click("A breath")
    expect dials(tab) == ["30 fps", "1/50 s", "5/4×"]
  }

  expect_unsaved(tab)
  if each(false, true) {
    make_room(tab)
    tab.click("Crisp")
    expect not tab.is_visible(unsaved)
    tab.reload()
    expect tab.is_checked("Crisp") and shot_count(tab) == "1 shot"
    expect earlier_shots(tab).map(entry => entry.first_bytes(8)) == ["10 shots"]
  } else {
    tab.click("Crisp")
    expect_unsaved(tab)
    tab.reload()
    expect shot_count(tab) == "10 shots"
  }
}
