import test_tabs { BrowserTab, css, open_tab }
import ../helpers { address_of }
import ../rules/shot { Shot }

with test_tabs

// Enough of a shot to tell the director's own from any other.
data Marks { tempo: Text, has_72_fps: Bool }

fn make_own(tab: BrowserTab, tempo: Int) -> Marks {
  tab.click("Camera")
  tab.type("Its frame rates", "Only those ticked")
  if not tab.is_checked("72") { tab.click("72") }
  tab.click("Song")
  tab.type("Tempo in BPM", "{tempo}")
  Marks { tempo: "{tempo}.0", has_72_fps: true }
}

fn marks_in(tab: BrowserTab) -> Marks {
  tab.click("Song")
  tempo = tab.value("Tempo in BPM")
  tab.click("Camera")
  is_listed = tab.value("Its frame rates") == "listed"
  Marks { tempo, has_72_fps: is_listed and tab.is_checked("72") }
}

// Every shot that she can get to on her next visit.
fn shots_within_reach() -> List<Marks> {
  tab = open_tab("/")
  var found: List<Marks> = [marks_in(tab)]
  while tab.is_visible("Earlier shots") {
    tab.click("Earlier shots")
    if found.size > tab.count(css("[role=menuitem]")) + 1 { break }
    tab.click(css("[role=menuitem]:last-child"))
    found.push(marks_in(tab))
  }

  found
}

test "looking through the examples doesn't lose the director's shot" {
  tab = open_tab("/")
  own = make_own(tab, 61)
  tab.click("Rap verse")
  tab.click("Confetti drop")
  tab.click("Undo")
  expect shots_within_reach().has(own)
}

test "trying another rate on someone's link doesn't lose the director's shot" {
  tab = open_tab("/")
  own = make_own(tab, 61)
  tab.visit(address_of(Shot { feel: :breath }))
  tab.click("Pick 60 fps")
  expect shots_within_reach().has(own)
}

test "a click in a tab that was left open doesn't lose the shot that was made in another" {
  (left_open, tab) = (open_tab("/"), open_tab("/"))
  own = make_own(tab, 61)
  tab.close()
  left_open.click("Crisp")
  expect shots_within_reach().has(own)
}

test "trying a typical camera doesn't lose the one that was ticked from its manual" {
  tab = open_tab("/")
  own = make_own(tab, 61)
  tab.click("Camera")
  tab.click("Phone")
  expect shots_within_reach().has(own)
}
