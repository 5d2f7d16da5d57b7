import test_tabs { BrowserTab, css, open_tab }
import ../helpers { add_to_line, address_of, bring_back, copy_link, dials, erase, open_with_line }
import ../rules/shot { Shot }
import ../rules/song { Lyric }
import ../rules/syllables

with test_tabs

test "a wordier lyric is counted, and slows the camera until the count is corrected" {
  tab = open_tab("/")
  tab.click("Lyric")
  tab.type("The fastest line", "Twinkle twinkle little star how I wonder")
  expect tab.value("Its syllables") == "11"
  expect tab.texts(css("#headroom")) == [
    "On the record this line runs at 3.9 syllables a second. She can sing it at up to 1.81× speed.",
  ]
  expect dials(tab)[0] == "30 fps"
  tab.type("Its syllables", "9")
  expect dials(tab)[0] == "50 fps"
}

const japanese = "きみのなまえをよんでいるよ"

fn expect_to_be_asked(tab: BrowserTab) {
  expect tab.value("Its syllables") == "" and dials(tab).is_empty()
  expect tab.texts(css("#obstacle")) == ["How many syllables are in the line?"]
  expect tab.texts(css("#verdict")) == ["How many syllables are in the line?"]
  expect tab.count(css(`[aria-label^="Pick "], [data-verdict=works], #headroom`)) == 0
}

// At 50 fps, thirteen syllables in four beats would come at 9.5 a second, and her limit is 7.
test "a Japanese line gets no card until it's counted, and is asked about again if it grows" {
  tab = open_with_line(japanese)
  expect_to_be_asked(tab)
  tab.reload()
  tab.click("Lyric")
  expect_to_be_asked(tab)
  tab.type("Its syllables", "13")
  expect dials(tab) == ["30 fps", "1/50 s", "5/4×"]
  expect tab.count(css(`[aria-label^="Pick "], [data-verdict=works], #headroom`)) == 4
  add_to_line(tab, "!")
  expect tab.value("The fastest line") == "{japanese}!" and tab.value("Its syllables") == "13"
  add_to_line(tab, "ね")
  expect_to_be_asked(tab)
}

test "a line with a number is asked about, its lamps are still judged, and a plain one is guessed" {
  tab = open_with_line("Party like it's 1999")
  expect_to_be_asked(tab)
  tab.click("Lights")
  tab.click("Add Video wall")
  expect tab.texts(css("#obstacle")) == ["The lamps must change"]
  expect tab.has_text(css(".blocked"), "The line's syllables need counting too.")
  expect tab.texts(css(".fix small"))
    == List.filled(2, Text("Steady, but the line needs its count"))
  tab.click("Remove lamp 2")
  tab.click("Lyric")
  tab.type("The fastest line", "I’m falling — through the light")
  expect tab.value("Its syllables") == "6"
  expect dials(tab) == ["50 fps", "1/100 s", "25/12×"]
}

test "the request leads to the count's field, and the map shows only which rates are steady" {
  tab = open_with_line(japanese)
  tab.reload()
  expect tab.texts(css("#tally"))
    == ["None of this camera's 5 slow-motion rates can be advised until the line is counted."]
  expect tab.texts(css("[data-verdict=uncounted]")) == ["30 fps", "50 fps", "60 fps", "100 fps"]
  tab.click("Give the count")
  expect tab.is_focused("Its syllables")
}

test "clearing the count takes the card away only if the line can't be guessed" {
  (line, figures) = each((japanese, 0), ("Twinkle twinkle", 3))
  tab = open_with_line(line)
  tab.type("Its syllables", "4")
  tab.type("Its syllables", each("", "0"))
  expect dials(tab).size == figures
}

fn expect_guess_shown(tab: BrowserTab, guess: Int) {
  expect_to_be_asked(tab)
  expect tab.has_text(css("#reason"), "The guess for these words is {guess}.")
  expect tab.has_text(css(".topic"), "The guess for these words is {guess}.")
}

test "a corrected count comes back with its words after a stray key, even across a reload" {
  tab = open_tab("/")
  tab.click("Lyric")
  tab.type("Its syllables", "12")
  add_to_line(tab, "1")
  expect_to_be_asked(tab)
  if each(false, true) {
    tab.reload()
    tab.click("Lyric")
  }

  erase(tab, 1)
  expect tab.value("Its syllables") == "12" and dials(tab) == ["30 fps", "1/50 s", "5/4×"]
  add_to_line(tab, " oh")
  expect_guess_shown(tab, 8)
  erase(tab, 3)
  add_to_line(tab, "!")
  expect tab.value("Its syllables") == "12"
}

// At 50 fps, thirteen syllables in four beats would come at 9.5 a second, and her limit is 7.
test "a corrected count outlasts a small edit of its line" {
  line = each("dime que me quiere de verdad mañana", "きみのなまえをよんでいるよ")
  tab = open_tab("/")
  tab.click("Lyric")
  tab.type("The fastest line", line)
  tab.type("Its syllables", "13")
  expect dials(tab)[0] == "30 fps"
  tab.press_in("The fastest line", "end")
  tab.press("!")
  expect tab.value("The fastest line") == "{line}!"
  expect tab.value("Its syllables") == "13" and dials(tab)[0] == "30 fps"
}

test "a repeated line that's cut to one phrase is asked about" {
  tab = open_with_line("Every day, every day, every day")
  tab.type("Beats that it spans", "6")
  tab.type("Its syllables", "9")
  tab.click("Feel")
  tab.click("Weightless")
  expect dials(tab)[0] == "60 fps"
  tab.click("Lyric")
  tab.press_in("The fastest line", "ctrl+a")
  tab.paste("The fastest line", "Every day")
  tab.type("Beats that it spans", "2")
  expect tab.value("The fastest line") == "Every day"
  expect_guess_shown(tab, 4)
  tab.type("Its syllables", "3")
  expect dials(tab) == ["60 fps", "1/100 s", "5/2×"]
}

test "a count outlasts retyping its line, and giving the guess goes back to guessing" {
  tab = open_with_line("Somewhere someone lonely")
  tab.type("Beats that it spans", "3")
  expect tab.value("Its syllables") == "8"
  tab.type("Its syllables", "6")
  erase(tab, 20)
  expect tab.value("The fastest line") == "Some"
  for key in "where someone lonely".chars {
    tab.press(if key == ' ' { "space" } else { "{key}" })
  }

  expect tab.value("Its syllables") == "6" and dials(tab)[0] == "50 fps"
  tab.type("The fastest line", "Hold me")
  expect_guess_shown(tab, 2)
  tab.type("Its syllables", "2")
  add_to_line(tab, " close")
  expect tab.value("Its syllables") == "3" and dials(tab)[0] == "50 fps"
  erase(tab, 13)
  expect dials(tab).is_empty() and tab.texts(css("#obstacle")) == ["What's the fastest line?"]
}

// The Ballad's count is corrected to 12, and then its line gains " oh".
fn open_with_twelve_waiting() -> BrowserTab {
  tab = open_tab("/")
  tab.click("Lyric")
  tab.type("Its syllables", "12")
  add_to_line(tab, " oh")
  tab
}

test "an answer of two digits is typed without losing the field, and replaces the earlier count" {
  tab = open_with_twelve_waiting()
  tab.click("Give the count")
  for key in ["1", "0"] { tab.press(key) }
  expect tab.is_focused("Its syllables") and tab.value("Its syllables") == "10"
  tab.press("tab")
  expect tab.is_focused("Beats that it spans")
  erase(tab, 3)
  expect_guess_shown(tab, 7)
  add_to_line(tab, " oh")
  expect tab.value("Its syllables") == "10"
}

fn expect_twelve_to_be_waiting(tab: BrowserTab) {
  tab.click("Lyric")
  expect_guess_shown(tab, 8)
  erase(tab, 3)
  expect tab.value("Its syllables") == "12" and dials(tab) == ["30 fps", "1/50 s", "5/4×"]
}

test "a count waits for its words in the list's link, and under Earlier shots" {
  tab = open_with_twelve_waiting()
  expect_twelve_to_be_waiting(open_tab(copy_link(tab, "Link the list"), browser: "crew"))
  tab.click("Rap verse")
  tab.reload()
  bring_back(tab, "Drifting at 84 BPM: “I keep falling through the light oh”")
  expect_twelve_to_be_waiting(tab)
}

test "an answer that's cleared before she leaves the field is asked for again, and is forgotten" {
  tab = open_with_twelve_waiting()
  tab.click("Give the count")
  tab.press("1")
  expect dials(tab)[0] == "50 fps"
  for key in ["backspace", "tab"] { tab.press(key) }
  expect_guess_shown(tab, 8)
  erase(tab, 3)
  expect tab.value("Its syllables") == "7"
}

test "a cleared count goes back to what it was when she came to the field, or last pressed Enter" {
  (keys, kept, rate) =
    each(("backspace backspace", "7", "50 fps"), ("enter backspace backspace", "12", "30 fps"))
  tab = open_tab("/")
  tab.click("Lyric")
  tab.type("Its syllables", "12")
  for key in keys.words() { tab.press(key) }
  expect tab.value("Its syllables") == "" and dials(tab)[0] == rate
  expect tab.count(css("input:invalid")) == 1
  tab.press("tab")
  expect tab.value("Its syllables") == kept and not tab.is_visible("Dismiss")
}

test "a count that's out of range is refused with a notice, whether or not the line is guessed" {
  (line, kept) = each(("Hold me", "2"), (japanese, ""))
  tab = open_with_line(line)
  tab.type("Its syllables", "201")
  tab.press("tab")
  expect tab.value("Its syllables") == kept
  expect tab.screen().contains("Its syllables: Value must be less than or equal to 200.")
}

test "a count waits for its words through a refused answer, a new shot and a suggested change" {
  tab = open_tab("/")
  tab.click("Touring rig")
  tab.click("Lyric")
  tab.type("Its syllables", "12")
  add_to_line(tab, " oh")
  tab.type("Its syllables", "0")
  tab.press("tab")
  tab.click(css(".blocked li:first-child .fix"))
  tab.click("Add a shot")
  tab.type("The fastest line", "I keep falling through the light")
  expect tab.value("Its syllables") == "7"
  tab.click("Open Shot 1")
  expect_guess_shown(tab, 8)
  erase(tab, 3)
  expect tab.value("Its syllables") == "12"
}

test "a count in a link is hers if it isn't the guess, even on a blank line" {
  (words, count, longer) = each(("Hold me", 2, "3"), ("Hold me", 5, ""), ("", 5, ""))
  lyric = Lyric { line: Line { words, syllables: count, beats: 4 }, singer_pace: 7 }
  tab = open_tab(address_of(Shot { lyric }))
  tab.click("Lyric")
  expect tab.value("Its syllables") == "{count}" and dials(tab)[0] == "50 fps"
  add_to_line(tab, " oh")
  expect tab.value("Its syllables") == longer
  erase(tab, 3)
  expect tab.value("Its syllables") == "{count}"
}

test "a line can lose its count while its click track is playing" {
  tab = open_tab("/")
  tab.click("Listen on set")
  tab.click("Lyric")
  add_to_line(tab, "9")
  expect_to_be_asked(tab)
}

table Key   | code: Str {
  consonant | "t"
  vowel     | "o"
  space     | "space"
  comma     | ","
  backspace | "backspace"
}

type Typing = List<Key> where it.size <= 6

fn letters(line: Str) -> Text { line.replace(" ", "").replace(",", "") }

test "whatever is typed into a line, her count is shown for just its words, or else the guess is" (
  keys: Typing,
  extra: u8,
) {
  given = 5 + Int(extra) % 8
  tab = open_tab("/")
  tab.click("Lyric")
  counted = tab.value("The fastest line")
  tab.type("Its syllables", "{given}")
  tab.press_in("The fastest line", "end")
  for key in keys {
    tab.press(key.code)
    line = tab.value("The fastest line")
    expect tab.value("Its syllables")
      == if given == 7 {
        "{syllables.count(line)}"
      } else if letters(line) == letters(counted) {
        "{given}"
      } else {
        ""
      }
  }
}

// Twelve syllables in five beats at 175 BPM come at exactly 7 a second.
test "a setting at exactly her pace is advised, and one just over it isn't" {
  tab = open_tab("/")
  tab.click("Lyric")
  tab.type("Its syllables", "12")
  tab.type("Beats that it spans", "5")
  expect dials(tab)[0] == "50 fps"
  tab.type("Her top pace, in syllables a second", "6.9")
  expect dials(tab)[0] == "30 fps"
}

// The line runs at 1.225 syllables a second, so her pace of 7.1 allows 5.796 times that.
test "her headroom is never rounded in her favor" {
  tab = open_tab("/")
  tab.click("Lyric")
  tab.type("Beats that it spans", "8")
  tab.type("Her top pace, in syllables a second", "7.1")
  expect tab.texts(css("#headroom")) == [
    "On the record this line runs at 1.3 syllables a second. She can sing it at up to 5.79× speed.",
  ]
}

test "a pace that isn't accepted doesn't stay in its field as if it were" {
  tab = open_tab("/")
  tab.click("Lyric")
  tab.type("Her top pace, in syllables a second", each("0.5", "2.55"))
  tab.press("tab")
  expect tab.value("Her top pace, in syllables a second") == "7.0"
  expect tab.screen().contains("This isn't valid")
}

// At 96 fps, one syllable in five beats at 72 BPM comes at 0.96 a second.
test "a pace of one is a syllable a second, on the record and on the card" {
  tab = open_tab("/")
  tab.click("Confetti drop")
  tab.click("Lyric")
  expect tab.has_text(css("#headroom"), "this line runs at 1 syllable a second.")
  tab.type("Its syllables", "1")
  tab.type("Beats that it spans", "5")
  expect tab.is_visible("1 syllable a second; her limit is 6")
}
