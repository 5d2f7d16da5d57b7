import test_tabs { BrowserTab, css, open_tab }
import ../helpers { address_of, drawn_card }
import ../likely { likely_shot }
import ../model
import ../rules/camera { Camera }
import ../rules/fraction
import ../rules/lamps { Lamp }
import ../rules/line { Line }
import ../rules/menus { FrameRate }
import ../rules/song { Lyric, Song }

with test_tabs

fn expect_the_models_answers(tab: BrowserTab, shot: Shot) {
  expect tab.texts(css("#verdict")) == [model.verdict(shot)]
  var plans = model.plans(shot)
  expect tab.has_text(css("#tally"), "singable: {plans.size} of")
  plans.truncate(10)
  expect tab.texts(css(".settings td")) == plans.flat_map(plan => model.row(shot, plan))
  if model.advice(shot) is some(plan) {
    expect drawn_card(tab) == model.card(shot, plan) and tab.count(css("#obstacle")) == 0
  } else {
    expect drawn_card(tab).is_empty() and tab.texts(css("#obstacle")) == [model.verdict(shot)]
  }
}

test "the card, the table and the verdict are the plain model's, before and after a pick" (
  seed: u64,
) {
  shot = likely_shot(seed)
  tab = open_tab(address_of(shot))
  expect_the_models_answers(tab, shot)
  plan = model.plans(shot).get(2) else return
  tab.click("Pick {model.row(shot, plan)[0]}")
  expect_the_models_answers(tab, Shot {
    ..shot,
    picked_rate: fraction.Fraction(plan.rate.top, plan.rate.bottom),
  })
}

test "a line with no count gets the plain model's verdict, and no rate" {
  var shot = likely_shot(u64(each(0..20)))
  tab = open_tab(address_of(shot))
  tab.click("Lyric")
  tab.type("The fastest line", "9")
  shot.lyric.line.syllables = none
  verdict = model.verdict(shot)
  expect tab.texts(css("#verdict")) == [verdict] and tab.texts(css("#obstacle")) == [verdict]
  expect drawn_card(tab).is_empty() and tab.is_visible("Give the count")
  expect tab.count(css(".settings, .wall, [data-verdict=works], [data-verdict=too_fast]")) == 0
}

// A lamp whose pulses are a large prime cancels with nothing, and nor does a rate's 1001.
test "the shots with the largest fractions are exact in the page's own arithmetic" {
  shot = Shot {
    blur: each(:crisp, :smeared),
    final_rate: each(:fps_23_976, :fps_60),
    song: Song { tempo: 299.9, beats_per_bar: 11, bars: 499, count_in_bars: 8 },
    lyric: Lyric { line: Line { words: "", syllables: 13, beats: 61 }, singer_pace: 19.9 },
    camera: Camera { rates: FrameRate.all },
    lamps: [Lamp { kind: :dimmed_led, pulses: 49_999 }],
    picked_rate: FrameRate.fps_239_76.fps(),
    bar_one_at: each(0.001, 599.999),
    start_bar: each(1, 999),
  }

  expect_the_models_answers(open_tab(address_of(shot)), shot)
}

test "a card that falls short of the feel says why" {
  tab = open_tab("/")
  expect tab.count(css(".shortfall")) == 0
  tab.click("Suspended")
  expect tab.texts(css(".shortfall")) == [
    "You asked for 6×, and the nearest that works is 2.5×. At 6× the line would run at 14.7 syllables a second, and she can sing 7. A frame at 144 fps is too short for whole pulses of the lamps.",
  ]
}

test "a card whose blur is far from the wanted one says so" {
  tab = open_tab("/")
  expect tab.count(css(".blur-note")) == 0
  tab.click("Crisp")
  expect tab.texts(css(".blur-note")) == [
    "Movement will blur more than you asked, since 180° is the nearest steady shutter to 90° at this rate.",
  ]
  tab.click("Smeared")
  tab.click("Pick 60 fps")
  expect tab.has_text(css(".blur-note"), "blur less than you asked, since 216° is")
}

test "a pick that doesn't work doesn't hide why the card falls short" {
  tab = open_tab(address_of(Shot { feel: :suspended, picked_rate: fraction.whole(120) }))
  expect tab.has_text(css(".shortfall"), "the nearest that works is 2.5×")
}
