import json
import test_tabs { BrowserTab, css, open_blank_tab, open_tab }
import ./rules/links
import ./rules/shot { Shot }
import ./rules/shot_list { ShotList, list_of_one }
import ./views/click_track { Speaker }

// The card's camera speed, shutter and playback speed, or nothing if there's no card.
pub fn dials(tab: BrowserTab) -> List<Text> {
  var figures = tab.texts(css(".figure"))
  figures.truncate(3)
  figures
}

// The card as it's drawn, in the form in which it's copied.
pub fn drawn_card(tab: BrowserTab) -> List<Text> {
  (labels, figures, details) =
    (tab.texts(css(".slate dt")), tab.texts(css(".figure")), tab.texts(css(".detail")))
  List.filled_by(labels.size, at => "{labels[at]}: {figures[at]} ({details[at]})")
}

// The preview stands still in this tab, so a long test has no frames to draw.
pub fn open_still(address: Str) -> BrowserTab {
  tab = open_blank_tab()
  tab.set_reduced_motion(true)
  tab.visit(address)
  tab
}

pub fn address_of(shot: Shot) -> Text { "/?shot={json.encode(shot).percent_encode()}" }

pub fn address_of_list(list: ShotList) -> Text { "/{links.to_list(list)}" }

// Presses a Link button, and gives the address that it copied, without the host.
pub fn copy_link(tab: BrowserTab, button: Str) -> Text {
  tab.click(button)
  link = tab.copied() else panic("nothing was copied")
  expect link.starts_with("http")
  "/{link.cut_text("//").1?.cut('/').1 else panic("{link} has no host")}"
}

pub fn open_with_line(line: Str) -> BrowserTab {
  tab = open_tab("/")
  tab.click("Lyric")
  tab.type("The fastest line", line)
  tab
}

pub fn add_to_line(tab: BrowserTab, text: Str) {
  tab.press_in("The fastest line", "end")
  tab.paste("The fastest line", text)
}

pub fn erase(tab: BrowserTab, keys: Int) {
  tab.press_in("The fastest line", "end")
  for _ in 0..keys { tab.press("backspace") }
}

// The card's cue, first bar and out.
pub fn cue_times(tab: BrowserTab) -> List<Text> { tab.texts(css(".figure"))[6..] }

// Each row of the list, as its name, its bars and its settings or what stops it.
pub fn rows(tab: BrowserTab) -> List<Text> {
  tab.texts(css(".opener > *")).chunks(3).map(parts => parts.join(" | "))
}

pub fn open_title(tab: BrowserTab) -> Text { tab.texts(css(".opener[aria-current] b")).join(", ") }

pub fn shot_count(tab: BrowserTab) -> Text { tab.texts(css("#shot-list + small"))[0] }

pub fn total(tab: BrowserTab) -> Text { tab.texts(css("#total"))[0] }

pub fn move_up(tab: BrowserTab, title: Str) {
  tab.press_in("Move {title}", "space")
  tab.press("up")
  tab.press("space")
}

// What's under Earlier shots, from the top.
pub fn earlier_shots(tab: BrowserTab) -> List<Text> {
  if not tab.is_visible("Earlier shots") { return [] }
  tab.click("Earlier shots")
  entries = tab.texts(css("[role=menuitem]"))
  tab.press("escape")
  entries
}

// The entry there of the Ballad, with this name.
pub fn ballad_named(name: Str) -> Text { "{name} at 84 BPM: “I keep falling through the light”" }

// Fills Earlier shots as the page did before copies had places of their own, with Ballads that are
// named "#20#" down to "#1#".
pub fn open_with_twenty_kept() -> BrowserTab {
  lists = List.filled_by(20, at => list_of_one(Shot { name: "#{20 - at}#" }))
  tab = open_tab("/")
  tab.store(:local, "earlier lists", "\{\"lists\":{json.encode(lists)}\}")
  tab
}

pub const newest = css("[role=menuitem]:first-child")
pub const oldest = css("[role=menuitem]:last-child")

// `entry` is its words in the menu, or else `newest` or `oldest`.
pub fn bring_back(tab: BrowserTab, entry: Str) {
  tab.click("Earlier shots")
  tab.click(entry)
}

pub fn open_with_clashing_lamps() -> BrowserTab {
  tab = open_tab("/")
  tab.click("Lights")
  tab.click("Add Lamps on 60 Hz mains")
  tab
}

pub const verse_row = "Verse | bars 17 to 24 | 50 fps · 1/100 s · song at 25/12× · cue 0:40.500"
pub const chorus_row = "Chorus | bars 25 to 28 | 100 fps · 1/100 s · song at 25/6× · cue 1:03.357"

// The Ballad, moved to bar 17 of a recording whose bar 1 starts at half a second.
pub fn open_verse() -> BrowserTab {
  tab = open_tab("/")
  tab.click("Song")
  tab.type("Bar 1 starts at, in seconds", "0.5")
  tab.type("Start bar", "17")
  tab.type("Name", "Verse")
  tab
}

pub fn make_chorus(tab: BrowserTab) {
  tab.type("Name", "Chorus")
  tab.type("Takes", "5")
  tab.click("Feel")
  tab.click("Weightless")
  tab.click("Song")
  tab.type("Bars in the shot", "4")
  tab.click("Lyric")
  tab.type("The fastest line", "Hold me in the gold")
  tab.type("Beats that it spans", "8")
}

// Chorus is open, at the lyric.
pub fn open_verse_and_chorus() -> BrowserTab {
  tab = open_verse()
  tab.click("Add a shot")
  make_chorus(tab)
  tab
}

// A WAV file.
fn silence(length: Duration) -> List<u8> {
  samples = 8 * length.ms()
  var bytes = concat(["RIFF"])
  bytes.put_le32(u32(36 + samples))
  bytes.extend("WAVEfmt ")
  for word in [16, 0x0001_0001, 8000, 8000, 0x0008_0001] { bytes.put_le32(u32(word)) }
  bytes.extend("data")
  bytes.put_le32(u32(samples))
  bytes.grow_by(samples, 128)
  bytes
}

pub fn seconds_now() -> F64 { F64(Clock.now().ms() % 86_400_000) / 1000.0 }

pub data FakeSpeaker {}

pub FakeSpeaker is Speaker {
  fn now(self) -> Speaker.now { :seconds(seconds_now()) }
  fn beep(self, _hertz: F64, _start: F64, _seconds: F64) -> Speaker.beep { :queued }
}

pub fn open_file(tab: BrowserTab, name: Str, contents: [u8]) {
  tab.add_file(name, "audio/wav", contents)
  tab.type(css("input[type=file]"), name)
}

// The file is named for its milliseconds, as in "75000.wav".
pub fn open_song(tab: BrowserTab, length: Duration = 75s) {
  tab.set_frame_rate(1)
  open_file(tab, "{length.ms()}.wav", silence(length))
}
