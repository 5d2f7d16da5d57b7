import test_tabs { open_tab, wait }

with test_tabs, Speaker = FakeSpeaker {}

type FakeSpeaker {}

FakeSpeaker is Speaker {
  fn now(self) -> Speaker.now { :seconds(F64(Clock.now().ms() % 86_400_000) / 1000.0) }
  fn beep(self, _hertz: F64, _start: F64, _seconds: F64) -> Speaker.beep { :queued }
}

// The beats a minute from each click to the next, over three seconds. The clicks are the high
// notes.
fn tempos_heard() -> List<Text> {
  heard_before = Speaker.beep.calls.size
  wait(3s)
  clicks = Speaker.beep.calls[heard_before..].filter(call => call.args.hertz > 1000.0)
  starts = clicks.map(call => call.args.start)
  List.filled_by(max(0, starts.size - 1), at => (60.0 / (starts[at + 1] - starts[at])).to_fixed(2))
}

test "the beats sound at the card's tempo on set, and at the record's in the video" {
  tab = open_tab("/")
  tab.click("Listen on set")
  expect Set.of(tempos_heard()).keys() == ["175.00"]
  tab.click("Pick 60 fps")
  expect Set.of(tempos_heard()).keys() == ["210.00"]
  tab.click("Listen in the video")
  expect Set.of(tempos_heard()).keys() == ["84.00"]
}

test "the beats stop at Pause, or when the card goes" {
  tab = open_tab("/")
  tab.click("Listen on set")
  expect not tempos_heard().is_empty()
  tab.click(each("Pause", "Touring rig"))
  expect tempos_heard().is_empty()
}
