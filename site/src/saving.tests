// What lasts to the next visit: after a reload, with two tabs open, and when storage is full.
import random
import test_tabs { BrowserTab, css, open_tab }
import ./helpers {
  address_of, ballad_named, bring_back, chorus_row, cue_times, dials, earlier_shots, move_up,
  newest, oldest, open_still, open_title, open_verse_and_chorus, open_with_twenty_kept, rows,
  shot_count, verse_row,
}
import ./rules/bodies { Body }
import ./rules/examples { Example }
import ./rules/shot { Shot }

with test_tabs

test "the shot is still there after a reload" {
  tab = open_tab("/")
  tab.click("A breath")
  tab.reload()
  expect dials(tab)[0] == "30 fps"
}

test "a move is saved, a removal can be undone, and an example sets the whole list aside" {
  tab = open_verse_and_chorus()
  move_up(tab, "Chorus")
  expect open_title(tab) == "Chorus"
  tab.reload()
  expect rows(tab) == [chorus_row, verse_row]
  expect cue_times(tab) == ["1:03.357", "1:09.071", "1:20.500"]
  tab.click("Remove Chorus")
  expect rows(tab) == [verse_row] and cue_times(tab) == ["0:40.500", "0:46.214", "1:09.071"]
  tab.click("Undo")
  expect rows(tab) == [chorus_row, verse_row] and open_title(tab) == "Chorus"
  tab.click("Rap verse")
  expect rows(tab).size == 1
  bring_back(tab, "2 shots at 84 BPM: Chorus, Verse")
  tab.click("Song")
  expect rows(tab) == [chorus_row, verse_row]
  expect tab.value("Bar 1 starts at, in seconds") == "0.500"
}

test "with two tabs open, each keeps its own card and the last edit is saved" {
  (first, second) = (open_tab("/"), open_tab("/"))
  first.click("A breath")
  second.click("Underwater")
  expect dials(first)[0] == "30 fps" and dials(second)[0] == "60 fps"
  expect dials(open_tab("/"))[0] == "60 fps"
  first.click("Crisp")
  second.reload()
  expect dials(second) == ["30 fps", "1/100 s", "5/4×"]
}

test "a list that was made in one tab isn't lost to an edit in another" {
  left_open = open_tab("/")
  tab = open_verse_and_chorus()
  left_open.click("Crisp")
  expect left_open.is_visible("The list that was saved before is now under “Earlier shots”.")
  tab.click("Open Verse")
  left_open.reload()
  expect left_open.is_checked("Crisp")
  bring_back(left_open, "2 shots at 84 BPM: Verse, Chorus")
  expect rows(left_open) == [verse_row, chorus_row]
}

// Enough of a shot to tell the director's own from any other.
data Marks { tempo: Text, has_72_fps: Bool }

fn make_own(tab: BrowserTab, tempo: Int) -> Marks {
  tab.click("Camera")
  tab.type("Its frame rates", "Only those ticked")
  if not tab.is_checked("72") { tab.click("72") }
  tab.click("Song")
  tab.type("Tempo in BPM", "{tempo}")
  Marks { tempo: "{tempo}.0", has_72_fps: true }
}

fn marks_in(tab: BrowserTab) -> Marks {
  tab.click("Camera")
  has_72_fps = tab.value("Its frame rates") == "listed" and tab.is_checked("72")
  tab.click("Song")
  Marks { tempo: tab.value("Tempo in BPM"), has_72_fps }
}

// Every shot that she can get to on her next visit.
fn shots_within_reach() -> List<Marks> {
  tab = open_tab("/")
  var found: List<Marks> = [marks_in(tab)]
  while tab.is_visible("Earlier shots") and found.size <= earlier_shots(tab).size + 1 {
    bring_back(tab, oldest)
    found.push(marks_in(tab))
  }

  found
}

test "looking through the examples doesn't lose the director's shot" {
  tab = open_tab("/")
  own = make_own(tab, 61)
  tab.click("Rap verse")
  tab.click("Confetti drop")
  tab.click("Undo")
  expect shots_within_reach().has(own)
}

test "trying another rate on someone's link doesn't lose the director's shot" {
  tab = open_tab("/")
  own = make_own(tab, 61)
  tab.visit(address_of(Shot { feel: :breath }))
  tab.click("Pick 60 fps")
  expect shots_within_reach().has(own)
}

test "a click in a tab that was left open doesn't lose the shot that was made in another" {
  (left_open, tab) = (open_tab("/"), open_tab("/"))
  own = make_own(tab, 61)
  tab.close()
  left_open.click("Crisp")
  expect shots_within_reach().has(own)
}

test "trying a typical camera doesn't lose the one that was ticked from its manual" {
  tab = open_tab("/")
  own = make_own(tab, 61)
  tab.click("Camera")
  tab.click("Phone")
  expect shots_within_reach().has(own)
}

test "she's told when her saved shot is set aside, and ordinary edits set nothing aside" {
  notice = "The shot that was saved before is now under “Earlier shots”."
  tab = open_tab("/")
  _ = make_own(tab, 61)
  tab.reload()
  tab.click("Graceful")
  expect not tab.is_visible(notice) and not tab.is_visible("Earlier shots")
  tab.visit(address_of(Shot { feel: :breath }))
  tab.click("Crisp")
  expect tab.is_visible(notice)
  tab.click("Smeared")
  expect earlier_shots(tab) == ["Graceful at 61 BPM: “I keep falling through the light”"]
}

type Step =
  | make
  | load(Example)
  | try_camera(Body)
  | open_link
  | undo
  | go_back
  | reload
  | switch_tab

type Session = List<Step> where it.size <= 6

// Only an edit of that very shot, by hand, may take the place of one that she made.
test "whatever she does in two tabs, each shot that she made stays within reach" (steps: Session) {
  var (tab, other) = (open_tab("/"), open_tab("/"))
  var made: List<Marks> = [make_own(tab, 50)]
  for at, step in steps {
    match step {
      :make => {
        edited = marks_in(tab)
        made.retain(marks => marks != edited)
        made.push(make_own(tab, 51 + at))
      }
      :load(example) => tab.click(example.label)
      :try_camera(body) => {
        tab.click("Camera")
        tab.click(body.label)
      }
      :open_link => tab.visit(address_of(Shot { feel: :breath }))
      :undo => if tab.is_visible("Undo") { tab.click("Undo") }
      :go_back => if tab.is_visible("Earlier shots") { bring_back(tab, newest) }
      :reload => tab.reload()
      :switch_tab => (tab, other) = (other, tab)
    }
  }

  within_reach = shots_within_reach()
  for marks in made { expect within_reach.has(marks) }
}

test "a browser that can't save still answers, and sets nothing aside for that" {
  tab = open_tab("/")
  tab.click("A breath")
  tab.set_storage_full(true)
  tab.click("Crisp")
  tab.click("Graceful")
  expect tab.is_checked("Crisp") and tab.is_checked("Graceful")
  expect not tab.has_text(css("body"), "Earlier shots")
}

// This leaves out a little for what Stet keeps there, which a test can't see.
const quota = 5 * 1024 * 1024 - 200

const unsaved = "Your changes couldn't be saved on this device."

// Fills Chromium's own storage, where a still tab runs, since `set_storage_full` would refuse a
// shorter list too. The room and the quota are in characters, and the Ballad takes about 800.
fn leave_room(tab: BrowserTab, room: Int) {
  tab.store(:local, "filler", "")
  used =
    tab.stored_keys(:local).sum(key => key.size + (tab.stored(:local, key) else "").char_count())
  tab.store(:local, "filler", "x".repeat(quota - used - room))
}

fn make_room(tab: BrowserTab) { tab.store(:local, "filler", none) }

fn ten_shots_and_no_room() -> BrowserTab {
  tab = open_still("/")
  for _ in 1..10 { tab.click("Add a shot") }
  leave_room(tab, 100)
  tab
}

fn expect_unsaved(tab: BrowserTab) {
  expect tab.is_visible(unsaved) and not tab.has_text(css("body"), "Earlier shots")
}

test "with no room for a copy, ten shots stay saved until there's room to set them aside" {
  set_time_limit(120s)
  tab = ten_shots_and_no_room()
  if each("example", "link") == "example" {
    tab.click("Rap verse")
    expect dials(tab) == ["40 fps", "144°", "8/5×"]
  } else {
    tab.visit(address_of(Shot { name: "Linked" }))
    tab.click("A breath")
    expect dials(tab) == ["30 fps", "1/50 s", "5/4×"]
  }

  expect_unsaved(tab)
  if each(false, true) {
    make_room(tab)
    tab.click("Crisp")
    expect not tab.is_visible(unsaved)
    tab.reload()
    expect tab.is_checked("Crisp") and shot_count(tab) == "1 shot"
    expect earlier_shots(tab).map(entry => entry.first_bytes(8)) == ["10 shots"]
  } else {
    tab.click("Crisp")
    expect_unsaved(tab)
    tab.reload()
    expect shot_count(tab) == "10 shots"
  }
}

test "a removal with no room for its copy isn't saved, and after Undo edits are saved again" {
  set_time_limit(120s)
  tab = ten_shots_and_no_room()
  tab.click("Remove Shot 3")
  expect_unsaved(tab)
  expect shot_count(tab) == "9 shots" and shot_count(open_still("/")) == "10 shots"
  tab.click("Undo")
  tab.click("Open Shot 1")
  tab.click("Crisp")
  expect not tab.is_visible(unsaved) and not tab.is_visible("Earlier shots")
  tab.reload()
  expect shot_count(tab) == "10 shots" and tab.is_checked("Crisp")
}

test "a copy that had to wait for room pushes out no list, then or later" {
  tab = open_with_twenty_kept()
  tab.click("Add a shot")
  twenty = earlier_shots(tab)
  tab.set_storage_full(true)
  tab.click("Remove Shot 2")
  expect tab.is_visible(unsaved) and earlier_shots(tab) == twenty
  tab.set_storage_full(false)
  tab.click("Crisp")
  tab.reload()
  expect earlier_shots(tab) == ["2 shots at 84 BPM: Shot 1, Shot 2"] + twenty
}

test "with storage full, a list that was never saved can still be brought back" {
  tab = open_with_twenty_kept()
  twenty = earlier_shots(tab)
  tab.set_storage_full(true)
  tab.type("Name", "Mine")
  tab.click("Rap verse")
  expect tab.is_visible(unsaved) and earlier_shots(tab) == [ballad_named("Mine")] + twenty
  bring_back(tab, ballad_named("Mine"))
  expect tab.value("Name") == "Mine" and earlier_shots(tab) == twenty
}

test "a tab that couldn't save doesn't erase what another saves once there's room" {
  tab = open_tab("/")
  tab.type("Name", "First")
  tab.set_storage_full(true)
  tab.click("Crisp")
  tab.click("Rap verse")
  tab.set_storage_full(false)
  other = open_tab("/")
  for name in ["Second", "Third"] {
    other.click("Ballad")
    other.type("Name", name)
  }

  tab.click("Smeared")
  tab.reload()
  expect earlier_shots(tab) == ["Third", "First", "Second", "First"].map(name => ballad_named(name))
}

// Each video has a tempo of its own, which no step changes.
fn videos_in_storage(tab: BrowserTab) -> List<Int> {
  stored = ["list", "earlier lists"].map(key => tab.stored(:local, key) else "").join("")
  List.filled_by(40, at => 31 + at).filter(tempo => stored.contains("\"tempo\":{tempo}.0"))
}

fn take_a_step(tab: BrowserTab, tempo: Int, edit dice: random.Rng) {
  match dice.below(9) {
    0 | 1 => {
      tab.click("Ballad")
      tab.click("Song")
      tab.type("Tempo in BPM", "{tempo}")
      for _ in 0..dice.below(4) { tab.click("Add a shot") }
    }
    2 => tab.click("Rap verse")
    3 => {
      tab.visit(address_of(Shot { name: "Linked" }))
      tab.click("Crisp")
    }
    4 => if shot_count(tab) != "1 shot" {
      tab.click(css(`.shots > :last-child [aria-label^=Remove]`))
    }
    5 => if tab.is_visible("Earlier shots") { bring_back(tab, oldest) }
    6 => tab.reload()
    else => tab.click("Add a shot")
  }

  if dice.below(4) == 0 and tab.is_visible("Undo") { tab.click("Undo") }
}

// No session replaces twenty lists, so none has a reason to go.
test "whatever two tabs do as storage fills and empties, a video that's been saved stays saved" {
  set_time_limit(240s)
  var dice = random.new(u64(each(0..8)))
  tabs = [open_still("/"), open_still("/")]
  var (at, known) = (0, List<Int>())
  for step in 0..24 {
    if dice.below(4) == 0 { at = 1 - at }
    match dice.below(6) {
      0 => leave_room(tabs[at], 100 + 400 * dice.below(4))
      1 => make_room(tabs[at])
      else => {}
    }

    take_a_step(tabs[at], 31 + step, edit dice)
    stored = videos_in_storage(tabs[at])
    expect known.filter(tempo => not stored.has(tempo)) == []
    known = stored
  }

  expect not known.is_empty()
}
