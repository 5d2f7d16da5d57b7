import random
import test_tabs { BrowserTab, css, open_tab }
import ../helpers {
  address_of, ballad_named, bring_back, earlier_shots, newest, oldest, open_title,
  open_with_twenty_kept,
}
import ../rules/bodies { Body }
import ../rules/examples { Example }
import ../rules/shot { Shot }

with test_tabs

// Enough of a shot to tell the director's own from any other.
data Marks { tempo: Text, has_72_fps: Bool }

fn make_own(tab: BrowserTab, tempo: Int) -> Marks {
  tab.click("Camera")
  tab.type("Its frame rates", "Only those ticked")
  if not tab.is_checked("72") { tab.click("72") }
  tab.click("Song")
  tab.type("Tempo in BPM", "{tempo}")
  Marks { tempo: "{tempo}.0", has_72_fps: true }
}

fn marks_in(tab: BrowserTab) -> Marks {
  tab.click("Camera")
  has_72_fps = tab.value("Its frame rates") == "listed" and tab.is_checked("72")
  tab.click("Song")
  Marks { tempo: tab.value("Tempo in BPM"), has_72_fps }
}

// Every shot that she can get to on her next visit.
fn shots_within_reach() -> List<Marks> {
  tab = open_tab("/")
  var found: List<Marks> = [marks_in(tab)]
  while tab.is_visible("Earlier shots") and found.size <= earlier_shots(tab).size + 1 {
    bring_back(tab, oldest)
    found.push(marks_in(tab))
  }

  found
}

test "looking through the examples doesn't lose the director's shot" {
  tab = open_tab("/")
  own = make_own(tab, 61)
  tab.click("Rap verse")
  tab.click("Confetti drop")
  tab.click("Undo")
  expect shots_within_reach().has(own)
}

test "trying another rate on someone's link doesn't lose the director's shot" {
  tab = open_tab("/")
  own = make_own(tab, 61)
  tab.visit(address_of(Shot { feel: :breath }))
  tab.click("Pick 60 fps")
  expect shots_within_reach().has(own)
}

test "a click in a tab that was left open doesn't lose the shot that was made in another" {
  (left_open, tab) = (open_tab("/"), open_tab("/"))
  own = make_own(tab, 61)
  tab.close()
  left_open.click("Crisp")
  expect shots_within_reach().has(own)
}

test "trying a typical camera doesn't lose the one that was ticked from its manual" {
  tab = open_tab("/")
  own = make_own(tab, 61)
  tab.click("Camera")
  tab.click("Phone")
  expect shots_within_reach().has(own)
}

test "Undo takes back a typical camera that replaced her own" {
  tab = open_tab("/")
  tab.click("Camera")
  tab.click("Phone")
  expect not tab.is_visible("Undo") and not tab.is_visible("Earlier shots")
  tab.click("72")
  tab.click("Cinema")
  tab.click("Undo")
  expect tab.is_checked("72") and tab.is_checked("240")
}

test "she's told when her saved shot is set aside, and ordinary edits set nothing aside" {
  notice = "The shot that was saved before is now under “Earlier shots”."
  tab = open_tab("/")
  _ = make_own(tab, 61)
  tab.reload()
  tab.click("Graceful")
  expect not tab.is_visible(notice) and not tab.is_visible("Earlier shots")
  tab.visit(address_of(Shot { feel: :breath }))
  tab.click("Crisp")
  expect tab.is_visible(notice)
  tab.click("Smeared")
  expect earlier_shots(tab) == ["Graceful at 61 BPM: “I keep falling through the light”"]
}

test "a browser that can't save still answers, and sets nothing aside for that" {
  tab = open_tab("/")
  tab.click("A breath")
  tab.set_storage_full(true)
  tab.click("Crisp")
  tab.click("Graceful")
  expect tab.is_checked("Crisp") and tab.is_checked("Graceful")
  expect not tab.has_text(css("body"), "Earlier shots")
}

test "25 removals don't push out another video's list" {
  set_time_limit(120s)
  tab = open_tab("/")
  tab.type("Name", "Other video")
  tab.click("Rap verse")
  for _ in 0..25 { tab.click("Add a shot") }
  for place in reverse 2..=26 { tab.click("Remove Shot {place}") }
  entries = earlier_shots(tab)
  expect entries.size == 21 and entries.last() == ballad_named("Other video")
  expect entries[0].starts_with("2 shots") and entries[19].starts_with("21 shots")
  tab.reload()
  expect earlier_shots(tab) == entries
  bring_back(tab, ballad_named("Other video"))
  expect open_title(tab) == "Other video"
}

test "bringing back one of twenty lists, and pressing Undo, loses none" {
  set_time_limit(120s)
  tab = open_tab("/")
  for name in 1..=21 {
    tab.click("Ballad")
    tab.type("Name", "{name}")
  }

  twenty = List.filled_by(20, at => ballad_named("{20 - at}"))
  for name in ["1", "10"] {
    bring_back(tab, ballad_named(name))
    expect open_title(tab) == name
    tab.click("Undo")
    expect open_title(tab) == "21" and earlier_shots(tab) == twenty
  }

  tab.reload()
  expect open_title(tab) == "21" and earlier_shots(tab) == twenty
}

test "Undo loses no list when a copy was brought back, or when a link was open" {
  tab = open_with_twenty_kept()
  tab.type("Name", "Mine")
  tab.click("Add a shot")
  tab.click("Remove Shot 2")
  before = earlier_shots(tab)
  bring_back(tab, before[0])
  expect earlier_shots(tab) == [ballad_named("Mine")] + before[1..20]
  tab.click("Undo")
  expect earlier_shots(tab) == before
  tab.visit(address_of(Shot { name: "Linked" }))
  bring_back(tab, ballad_named("#10#"))
  tab.click("Undo")
  tab.reload()
  expect open_title(tab) == "Linked" and earlier_shots(tab) == [ballad_named("Mine")] + before
}

test "Undo keeps what another tab has set aside meanwhile" {
  tab = open_with_twenty_kept()
  tab.type("Name", "Mine")
  before = earlier_shots(tab)
  bring_back(tab, ballad_named("#1#"))
  other = open_tab("/")
  other.click("Add a shot")
  other.click("Remove Shot 2")
  tab.click("Undo")
  expect earlier_shots(tab) == ["2 shots at 84 BPM: #1#, Shot 2"] + before
}

type Step =
  | make
  | load(Example)
  | try_camera(Body)
  | open_link
  | undo
  | go_back
  | reload
  | switch_tab

type Session = List<Step> where it.size <= 6

// Only an edit of that very shot, by hand, may take the place of one that she made.
test "whatever she does in two tabs, each shot that she made stays within reach" (steps: Session) {
  var (tab, other) = (open_tab("/"), open_tab("/"))
  var made: List<Marks> = [make_own(tab, 50)]
  for at, step in steps {
    match step {
      :make => {
        edited = marks_in(tab)
        made.retain(marks => marks != edited)
        made.push(make_own(tab, 51 + at))
      }
      :load(example) => tab.click(example.label)
      :try_camera(body) => {
        tab.click("Camera")
        tab.click(body.label)
      }
      :open_link => tab.visit(address_of(Shot { feel: :breath }))
      :undo => if tab.is_visible("Undo") { tab.click("Undo") }
      :go_back => if tab.is_visible("Earlier shots") { bring_back(tab, newest) }
      :reload => tab.reload()
      :switch_tab => (tab, other) = (other, tab)
    }
  }

  within_reach = shots_within_reach()
  for marks in made { expect within_reach.has(marks) }
}

// A list goes by the number between the #s in its first shot's name.
data Place { number: Int, is_copy: Bool }

fn number_in(entry: Str) -> Int {
  entry.split('#').list()[1].to_int() else panic("{entry} has no number")
}

fn take_a_place(edit menu: List<Place>, added: Place) {
  menu.insert(0, added)
  if menu.count(place => place.is_copy == added.is_copy) <= 20 { return }
  _ = menu.remove(menu.find_last_where(place => place.is_copy == added.is_copy) else panic("none"))
}

// Each step that's meant to leave a copy.
fn change_several_answers(tab: BrowserTab, title: Str, edit dice: random.Rng) {
  match dice.below(4) {
    0 => {
      tab.click("Add a shot")
      tab.click("Remove Shot 2")
    }
    1 => {
      tab.click("Add a shot")
      tab.click("Lyric")
      tab.type("The fastest line", "Oh")
      tab.click("Open {title}")
      tab.click("Join with next")
    }
    2 => {
      tab.click("Camera")
      if not tab.is_checked("72") { tab.click("72") }
      tab.click("Mirrorless")
    }
    else => {
      tab.click("Lights")
      for lamp in ["Lamps on 50 Hz mains", "Video wall"] {
        if not tab.texts(css(".lamps b")).has(lamp) { tab.click("Add {lamp}") }
      }

      tab.click(css(".blocked li:first-child .fix"))
    }
  }
}

test "in a long session, only a newer list of its own kind ever pushes one out of the menu" {
  set_time_limit(240s)
  var dice = random.new(u64(each(0..3)))
  var menu = List.filled_by(20, at => Place { number: 20 - at, is_copy: false })
  tab = open_with_twenty_kept()
  for number in 21..=70 {
    tab.click(css(".shots > :first-child .opener"))
    tab.type("Name", "#{number}#")
    entries = earlier_shots(tab)
    expect entries.map(number_in) == menu.map(place => place.number)
    (chosen, replaced) = (dice.below(menu.size), Place { number, is_copy: false })
    match dice.below(12) {
      0 => {
        tab.click("Ballad")
        take_a_place(edit menu, replaced)
      }
      1 => {
        tab.visit(address_of(Shot { feel: :breath }))
        tab.click("Crisp")
        take_a_place(edit menu, replaced)
      }
      2 => {
        bring_back(tab, entries[chosen])
        if not menu[chosen].is_copy { _ = menu.remove(chosen) }
        take_a_place(edit menu, replaced)
      }
      3 | 4 => {
        bring_back(tab, entries[chosen])
        tab.click("Undo")
      }
      5 => tab.reload()
      else => {
        change_several_answers(tab, "#{number}#", edit dice)
        take_a_place(edit menu, Place { number, is_copy: true })
      }
    }
  }

  expect menu.size == 40
}
