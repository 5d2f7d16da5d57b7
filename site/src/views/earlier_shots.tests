import random
import test_tabs { BrowserTab, css, open_tab }
import ../helpers {
  address_of, ballad_named, bring_back, earlier_shots, open_title, open_with_twenty_kept,
}
import ../rules/shot { Shot }

with test_tabs

test "the copy of a removal that was undone shows only once the open list differs from it" {
  tab = open_tab("/")
  tab.click("Add a shot")
  tab.click("Remove Shot 2")
  tab.click("Undo")
  expect not tab.is_visible("Earlier shots")
  tab.type("Takes", "4")
  expect earlier_shots(tab) == ["2 shots at 84 BPM: Shot 1, Shot 2"]
}

test "25 removals don't push out another video's list" {
  set_time_limit(120s)
  tab = open_tab("/")
  tab.type("Name", "Other video")
  tab.click("Rap verse")
  for _ in 0..25 { tab.click("Add a shot") }
  for place in reverse 2..=26 { tab.click("Remove Shot {place}") }
  entries = earlier_shots(tab)
  expect entries.size == 21 and entries.last() == ballad_named("Other video")
  expect entries[0].starts_with("2 shots") and entries[19].starts_with("21 shots")
  tab.reload()
  expect earlier_shots(tab) == entries
  bring_back(tab, ballad_named("Other video"))
  expect open_title(tab) == "Other video"
}

// A list goes by the number between the #s in its first shot's name.
data Place { number: Int, is_copy: Bool }

fn number_in(entry: Str) -> Int {
  entry.split('#').list()[1].to_int() else panic("{entry} has no number")
}

fn take_a_place(edit menu: List<Place>, added: Place) {
  menu.insert(0, added)
  if menu.count(place => place.is_copy == added.is_copy) <= 20 { return }
  _ = menu.remove(menu.find_last_where(place => place.is_copy == added.is_copy) else panic("none"))
}

// Each step that's meant to leave a copy.
fn change_several_answers(tab: BrowserTab, title: Str, edit dice: random.Rng) {
  match dice.below(4) {
    0 => {
      tab.click("Add a shot")
      tab.click("Remove Shot 2")
    }
    1 => {
      tab.click("Add a shot")
      tab.click("Lyric")
      tab.type("The fastest line", "Oh")
      tab.click("Open {title}")
      tab.click("Join with next")
    }
    2 => {
      tab.click("Camera")
      if not tab.is_checked("72") { tab.click("72") }
      tab.click("Mirrorless")
    }
    else => {
      tab.click("Lights")
      for lamp in ["Lamps on 50 Hz mains", "Video wall"] {
        if not tab.texts(css(".lamps b")).has(lamp) { tab.click("Add {lamp}") }
      }

      tab.click(css(".blocked li:first-child .fix"))
    }
  }
}

test "in a long session, only a newer list of its own kind ever pushes one out of the menu" {
  set_time_limit(240s)
  var dice = random.new(u64(each(0..3)))
  var menu = List.filled_by(20, at => Place { number: 20 - at, is_copy: false })
  tab = open_with_twenty_kept()
  for number in 21..=70 {
    tab.click(css(".shots > :first-child .opener"))
    tab.type("Name", "#{number}#")
    entries = earlier_shots(tab)
    expect entries.map(number_in) == menu.map(place => place.number)
    (chosen, replaced) = (dice.below(menu.size), Place { number, is_copy: false })
    match dice.below(12) {
      0 => {
        tab.click("Ballad")
        take_a_place(edit menu, replaced)
      }
      1 => {
        tab.visit(address_of(Shot { feel: :breath }))
        tab.click("Crisp")
        take_a_place(edit menu, replaced)
      }
      2 => {
        bring_back(tab, entries[chosen])
        if not menu[chosen].is_copy { _ = menu.remove(chosen) }
        take_a_place(edit menu, replaced)
      }
      3 | 4 => {
        bring_back(tab, entries[chosen])
        tab.click("Undo")
      }
      5 => tab.reload()
      else => {
        change_several_answers(tab, "#{number}#", edit dice)
        take_a_place(edit menu, Place { number, is_copy: true })
      }
    }
  }

  expect menu.size == 40
}
