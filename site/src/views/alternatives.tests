import test_tabs { css, open_tab }
import ../helpers { address_of, dials }
import ../model
import ../rules/camera { Camera }
import ../rules/shot { Feel }

with test_tabs

test "the table has each setting that works" {
  tab = open_tab("/")
  expect tab.has_text(css("#tally"), "3 of this camera's 5 slow-motion rates")
  expect tab.texts(css(".settings td")).chunks(6).map(cells => cells.join(" | ")) == [
    "50 fps | 1/100 s · 180° | 25/12× | 1.1 stops | 5.2 | 13.7 s",
    "60 fps | 1/100 s · 216° | 5/2× | 1.1 stops | 6.2 | 11.4 s",
    "30 fps | 1/50 s · 216° | 5/4× | 0.1 stops | 3.1 | 22.9 s",
  ]
}

// The map runs from 1× to 5×, so each whole step of speed is 25% of its width.
test "the map puts each rate, the feel and the singer's limit in their places" {
  tab = open_tab("/")
  expect tab.texts(css("[data-verdict=works]")) == ["30 fps", "50 fps", "60 fps"]
  expect tab.texts(css("[data-verdict=too_fast]")) == ["100 fps"]
  expect tab.texts(css("[data-verdict=flickers]")) == ["120 fps"]
  expect tab.attribute(css(".mark", text: "60 fps"), "style") == "left: 37.5%; top: 40%;"
  expect tab.attribute(css(".wanted"), "cx") == "25.00%"
  expect tab.attribute(css(".wanted"), "cy") == "50.00%"
  expect tab.attribute(css(".wall"), "x") == "46.43%"
}

// The Ballad has 120 fps in the bottom corner. For a 25 fps video, 120 fps can be in the top one.
test "no rate's label covers the words for the singer's limit" {
  tab = open_tab(address_of(each(Shot {}, Shot { final_rate: :fps_25, blur: :smeared, lamps: [] })))
  tab.resize(each(700, 1280), 800)
  words = tab.bounding_box(css(".wall-label"))
  expect tab.is_visible("120 fps")
  expect not tab.bounding_boxes(css(".mark .rate, #tally")).any(label => label.overlaps(words))
}

// One pulse is 86.4° at 24 fps, and fills the frame at 100 fps.
test "the map has a line for each whole number of pulses" {
  tab = open_tab("/")
  tab.click("Lights")
  tab.click("Add Fairy lights on 50 Hz")
  expect tab.count(css(".steady-line")) == 2
  tab.click("Remove lamp 2")
  expect tab.count(css(".steady-line")) == 4
  expect tab.count(css(`.steady-line[x1="0.00%"][y1="76.00%"][x2="79.17%"][y2="0.00%"]`)) == 1
}

test "a pick goes on the card until it's dropped, or the feel changes" {
  tab = open_tab("/")
  tab.click("Pick 60 fps")
  expect dials(tab) == ["60 fps", "1/100 s", "5/2×"]
  expect tab.texts(css(".mark.chosen")) == ["60 fps"]
  expect tab.count(css(".shortfall")) == 0
  tab.click("Back to the best match")
  expect dials(tab)[0] == "50 fps"
  tab.click("Pick 30 fps on the map")
  expect dials(tab)[0] == "30 fps"
  tab.click("Underwater")
  expect dials(tab)[0] == "60 fps"
}

test "a pick that becomes too fast to sing comes off the card" {
  tab = open_tab("/")
  tab.click("Pick 60 fps")
  tab.click("Lyric")
  tab.type("Her top pace, in syllables a second", "6")
  expect dials(tab)[0] == "50 fps"
  expect not tab.is_visible("Back to the best match")
}

test "a pick that's no slow motion at another final rate comes back with the first" {
  tab = open_tab("/")
  tab.click("Pick 60 fps")
  tab.type("Final rate of the video", "60 fps")
  expect dials(tab) == ["100 fps", "1/100 s", "5/3×"]
  expect not tab.is_visible("Back to the best match")
  tab.type("Final rate of the video", "24 fps")
  expect dials(tab) == ["60 fps", "1/100 s", "5/2×"] and tab.is_visible("Back to the best match")
}

test "a table on its last page still has rows when most of them stop working" {
  tab = open_tab("/")
  tab.click("Camera")
  tab.click("Cinema")
  expect tab.has_text(css("#tally"), "42 of this camera's 94 slow-motion rates")
  for _ in 0..4 { tab.click("Next page") }
  expect tab.texts(css(".row-link")) == ["28 fps", "27 fps"]
  tab.click("Mirrorless")
  expect tab.texts(css(".row-link")) == ["50 fps", "60 fps", "30 fps"]
}

test "a row that's been sorted still picks its own setting" {
  tab = open_tab("/")
  tab.click(css("th button", text: "Take"))
  expect tab.texts(css(".row-link")) == ["60 fps", "50 fps", "30 fps"]
  tab.click("Pick 30 fps")
  expect dials(tab) == ["30 fps", "1/50 s", "5/4×"]
}

// With this blur, 30 and 50 fps get 1/50 s, and 60 fps gets 1/100 s.
test "each column sorts by its own figure" {
  (column, order) = each(
    ("Rate", "30 50 60"),
    ("Shutter", "60 50 30"),
    ("Playback", "30 50 60"),
    ("Light lost", "50 30 60"),
    ("Syllables/s", "30 50 60"),
  )

  tab = open_tab("/")
  tab.click("Smeared")
  tab.click(css("th button", text: column))
  expect tab.texts(css(".row-link")).join(" ").replace(" fps", "") == order
}

const nearest_hint = "The nearest to your feel is listed first."

test "the hint that the nearest is first goes when a sort puts another rate there" {
  tab = open_tab("/")
  expect tab.has_text(css("#tally"), nearest_hint)
  tab.click(css("th button", text: "Rate"))
  expect tab.texts(css(".row-link"))[0] == "30 fps"
  expect not tab.has_text(css("#tally"), nearest_hint)
  expect tab.has_text(css("#tally"), "Pick any to put it on the card.")
}

type Step = sort(column: u8) | turn_page | pick | ask_for(Feel)
type Session = List<Step> where it.size <= 4

// The camera has fourteen rates that work, on two pages.
test "whatever is done to the table, the hint shows just when its top row is the nearest" (
  steps: Session,
) {
  var shot = Shot { camera: Camera { rate_control: :any_whole, top_rate: 40 }, feel: :graceful }
  tab = open_tab(address_of(shot))
  for step in steps {
    match step {
      :sort(column) => tab.click(css(".settings th:nth-child({1 + column % 6}) button"))
      :turn_page =>
        tab.click(if tab.is_disabled("Next page") { "Previous page" } else { "Next page" })
      :pick => tab.click("Pick {tab.texts(css(".row-link"))[1]}")
      :ask_for(feel) => {
        tab.click(feel.label)
        shot.feel = feel
      }
    }

    nearest = model.row(shot, model.plans(shot)[0])[0]
    expect tab.has_text(css("#tally"), nearest_hint) == (tab.texts(css(".row-link"))[0] == nearest)
  }
}

test "a table that comes back after the card has gone has the nearest first again" {
  tab = open_tab("/")
  tab.click(css("th button", text: "Rate"))
  tab.click("Touring rig")
  tab.click("Ballad")
  expect tab.texts(css(".row-link"))[0] == "50 fps" and tab.has_text(css("#tally"), nearest_hint)
}
