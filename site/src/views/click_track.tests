import test_tabs { open_tab, wait }
import ../helpers { FakeSpeaker }

with test_tabs, Speaker = FakeSpeaker {}

// The beats a minute from each click to the next, over three seconds. The clicks are the high
// notes.
fn tempos_heard() -> List<Text> {
  heard_before = Speaker.beep.calls.size
  wait(3s)
  clicks = Speaker.beep.calls[heard_before..].filter(call => call.args.hertz > 1000.0)
  starts = clicks.map(call => call.args.start)
  List.filled_by(max(0, starts.size - 1), at => (60.0 / (starts[at + 1] - starts[at])).to_fixed(2))
}

test "the beats sound at the card's tempo on set, and at the record's in the video" {
  tab = open_tab("/")
  tab.click("Listen on set")
  expect Set.of(tempos_heard()).keys() == ["175.00"]
  tab.click("Pick 60 fps")
  expect Set.of(tempos_heard()).keys() == ["210.00"]
  tab.click("Listen in the video")
  expect Set.of(tempos_heard()).keys() == ["84.00"]
}

test "the beats stop at Pause, or when the card goes" {
  tab = open_tab("/")
  tab.click("Listen on set")
  expect not tempos_heard().is_empty()
  tab.click(each("Pause", "Touring rig"))
  expect tempos_heard().is_empty()
}
