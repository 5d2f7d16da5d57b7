import test_tabs { css, open_tab }
import ../helpers { dials }

with test_tabs

test "the feel, the blur and the final rate each change the card" {
  tab = open_tab("/")
  tab.click("A breath")
  expect dials(tab) == ["30 fps", "1/50 s", "5/4×"]
  tab.click("Crisp")
  expect dials(tab) == ["30 fps", "1/100 s", "5/4×"]
  tab.click("Drifting")
  tab.type("Final rate of the video", "23.976 fps")
  expect dials(tab) == ["50 fps", "1/100 s", "1001/480×"]
}

test "each final rate is offered, and gives its exact fraction" {
  tab = open_tab("/")
  tab.click("Camera")
  tab.click("Cinema")
  tab.click("Feel")
  var speeds = List<Text>()
  for rate in tab.texts(css(".topic option")) {
    tab.type("Final rate of the video", rate)
    speeds.push("{rate}: {dials(tab)[0]} at {dials(tab)[2]}")
  }

  expect speeds == [
    "23.976 fps: 48 fps at 1001/500×",
    "24 fps: 48 fps at 2×",
    "25 fps: 50 fps at 2×",
    "29.97 fps: 60 fps at 1001/500×",
    "30 fps: 60 fps at 2×",
    "50 fps: 100 fps at 2×",
    "59.94 fps: 100 fps at 1001/600×",
    "60 fps: 100 fps at 5/3×",
  ]
}
