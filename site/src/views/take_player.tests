import test_tabs { BrowserTab, becomes_true, open_tab, wait }
import ../helpers { FakeSpeaker, open_song, open_verse_and_chorus, seconds_now }

with test_tabs, Speaker = FakeSpeaker {}, Turntable = FakeTurntable {}

// It plays at the Ballad's speed, once `delay` seconds have passed.
shared type FakeTurntable {
  delay: F64 = 0.0,
  length: F64 = 75.0,
  cued: F64 = 0.0,
  started: F64? = none,
}

FakeTurntable is Turntable {
  fn next_length(self) -> Turntable.next_length { :no_player }

  fn cue(edit self, seconds: F64) -> Turntable.cue {
    (@cued, @started) = (seconds, none)
    :ready
  }

  fn play(edit self) -> Turntable.play {
    @started = seconds_now() + @delay
    :started
  }

  fn position(self) -> Turntable.position {
    started = @started else return :paused
    position = @cued + max(0.0, seconds_now() - started) * 25.0 / 12.0
    if position < @length { :playing(position) } else { :ended }
  }

  fn pause(edit self) { @started = none }
}

fn open_verse_with_song() -> BrowserTab {
  tab = open_verse_and_chorus()
  open_song(tab)
  tab.click("Open Verse")
  tab
}

fn clicks() -> List<F64> { Speaker.beep.calls.map(call => call.args.start) }

fn expect_eight_clicks_at_175() {
  starts = clicks()
  expect List.filled_by(starts.size - 1, at => (60.0 / (starts[at + 1] - starts[at])).to_fixed(2))
    == List.filled(7, Text("175.00"))
  expect Speaker.beep.calls.map(call => call.args.hertz > 1500.0)
    == [true, false, false, false, true, false, false, false]
}

// Expects something to happen so many seconds after the first click. A test's clock moves by a
// millisecond or two for each call of a fake, and there are up to six from a last nap to a stop.
fn expect_at(seconds: F64, has_happened: fn() -> Bool) {
  expect becomes_true(20s, has_happened)
  expect -0.001 <= seconds_now() - clicks()[0] - seconds <= 0.012
}

fn has_started() -> Bool { Turntable.play.calls.size == 1 }

fn has_stopped() -> Bool { Turntable.pause.calls.size == 1 }

// From 0:40.500 to 1:09.071 at 25/12× takes 96/7 s.
test "a take clicks its count-in, and plays from the cue to the out" {
  set_time_limit(120s)
  tab = open_verse_with_song()
  tab.click("Play the take")
  expect Turntable.cue.calls.map(call => call.args.seconds) == [40.5]
  expect_at(0.0, has_started)
  expect_at(96.0 / 7.0, has_stopped)
  expect_eight_clicks_at_175()
  expect tab.is_visible("Play the take") and not tab.is_visible("Stop the take")
}

test "the clicks go on through the wait, and then the recording starts" {
  set_time_limit(120s)
  tab = open_tab("/")
  expect not tab.is_visible("Play the take")
  open_song(tab)
  tab.click("Play the take")
  expect Turntable.cue.calls.map(call => call.args.seconds) == [0.0]
  expect_at(2.743, has_started)
  expect_eight_clicks_at_175()
  expect_at(96.0 / 7.0, has_stopped)
}

test "a recording that starts late still plays to the out"
    with Turntable = FakeTurntable { delay: 0.5 } {
  set_time_limit(120s)
  open_verse_with_song().click("Play the take")
  expect_at(96.0 / 7.0 + 0.5, has_stopped)
}

test "a recording that ends early leaves the count-in and the take whole"
    with Turntable = FakeTurntable { length: 41.0 } {
  set_time_limit(120s)
  open_verse_with_song().click("Play the take")
  expect_at(96.0 / 7.0, has_stopped)
  expect_eight_clicks_at_175()
}

test "a take stops when it's told to, or when its shot, its speed, its cues or its song changes" {
  set_time_limit(120s)
  tab = open_verse_with_song()
  tab.click("Song")
  tab.click("Play the take")
  wait(1s)
  expect not has_stopped()
  match each(0..9) {
    0 => tab.click("Stop the take")
    1 => tab.click("Open Chorus")
    2 => tab.click("Pick 60 fps")
    3 => tab.type("Start bar", "18")
    4 => tab.type("Bars in the shot", "7")
    5 => tab.type("Bars of count-in", "1")
    6 => tab.click("Add a shot")
    7 => tab.click("Join with next")
    else => open_song(tab, length: 74s)
  }

  heard = clicks().size
  wait(1s)
  expect has_stopped() and has_started() and clicks().size == heard
  expect not tab.is_visible("Stop the take")
}

test "opening another shot stops a take, even if that has the same speed and cues" {
  set_time_limit(120s)
  tab = open_tab("/")
  open_song(tab)
  tab.click("Add a shot")
  tab.click("Lyric")
  tab.type("The fastest line", "La")
  tab.click("Song")
  tab.type("Start bar", "1")
  tab.click("Play the take")
  tab.click("Open Shot 1")
  wait(5s)
  expect has_stopped() and Turntable.play.calls.is_empty()
}

test "a take plays on through edits that change neither its speed nor its cues" {
  set_time_limit(120s)
  tab = open_verse_with_song()
  tab.click("Play the take")
  tab.type("Name", "First verse")
  tab.type("Takes", "9")
  tab.click("Remove Chorus")
  expect_at(96.0 / 7.0, has_stopped)
}

test "a browser that won't play is reported" {
  set_time_limit(120s)
  tab = open_verse_with_song()
  Turntable.play.answer_next(:refused)
  tab.click("Play the take")
  wait(1s)
  expect tab.is_visible("This browser wouldn't play the recording.")
  expect tab.is_visible("Play the take")
}
