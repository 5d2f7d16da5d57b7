import test_tabs { becomes_true, css, open_tab, wait }
import ../helpers { address_of, open_file, open_song, open_verse_and_chorus }
import ../likely { ballad_counted }
import ../rules/camera { Camera }
import ../rules/shot { Shot }

with test_tabs

test "the player follows the card, and keeps its song while there's no card" {
  tab = open_tab("/")
  open_song(tab, length: 100ms)
  expect becomes_true(2s, () => tab.is_visible("100.wav plays at 208.33% of normal speed."))
  expect tab.is_checked("Keep the song's key, or it rises 12.7 semitones")
  tab.click("Pick 60 fps")
  expect becomes_true(2s, () => tab.is_visible("100.wav plays at 250.00% of normal speed."))
  tab.click("Lights")
  tab.click("Add Video wall")
  expect tab.count(css("audio")) == 0
  tab.click("Remove lamp 2")
  expect becomes_true(2s, () => tab.is_visible("100.wav plays at 250.00% of normal speed."))
}

test "the player keeps the song's key just when its switch is on" {
  switch = "Keep the song's key, or it rises 12.7 semitones"
  tab = open_tab("/")
  open_song(tab, length: 100ms)
  expect becomes_true(2s, () => tab.is_visible("100.wav plays at 208.33% of normal speed."))
  expect tab.attribute(css("audio"), "data-key") == "own"
  tab.click(switch)
  expect tab.attribute(css("audio"), "data-key") == "raised"

  // The player that comes back with the card is a new one.
  tab.click("Touring rig")
  tab.click("Ballad")
  expect tab.attribute(css("audio"), "data-key") == "raised"
  tab.click(switch)
  expect tab.attribute(css("audio"), "data-key") == "own"
}

test "a file that isn't a song is reported, until a song is opened" {
  tab = open_tab("/")
  open_file(tab, "notes.wav", "not a song".bytes)
  expect becomes_true(2s, () => tab.is_visible("This browser can't play notes.wav."))
  open_song(tab, length: 100ms)
  expect becomes_true(2s, () => tab.is_visible("100.wav plays at 208.33% of normal speed."))
}

test "the player goes up to exactly eight times the speed" {
  lyric = ballad_counted(1)
  camera = Camera { rates: [:fps_200] }
  tab = open_tab(address_of(Shot { final_rate: :fps_25, lyric, camera, lamps: [] }))
  open_song(tab, length: 100ms)
  expect becomes_true(2s, () => tab.is_visible("100.wav plays at 800.00% of normal speed."))
  tab.type("Final rate of the video", "24 fps")
  expect tab.count(css("audio")) == 0
  expect tab.is_visible("Play a recording at 25/3×. The file stays on this device.")
}

test "the page says beforehand if the recording ends before the out" {
  tab = open_verse_and_chorus()
  open_song(tab)
  warning = "The recording ends at 1:15.000, before the out of Chorus at 1:20.500."
  expect becomes_true(2s, () => tab.is_visible(warning))
  tab.click("Open Verse")
  expect tab.count(css("#too-short")) == 0

  // The player that comes back with the card is a new one.
  tab.click("Add a shot")
  tab.click("Open Chorus")
  expect becomes_true(2s, () => tab.is_visible(warning))
  open_song(tab, length: 80_499ms)
  expect becomes_true(2s, () => tab.is_visible(warning.replace("1:15.000", "1:20.499")))
  open_song(tab, length: 80_500ms)
  wait(2s)
  expect tab.count(css("#too-short")) == 0
}
