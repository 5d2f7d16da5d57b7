import test_tabs { open_tab }
import ../helpers { dials }

with test_tabs

test "a cinema camera reaches the feel exactly, and its top rate is kept to" {
  tab = open_tab("/")
  tab.click("Camera")
  expect tab.is_checked("Mirrorless")
  tab.click("Cinema")
  expect dials(tab) == ["48 fps", "1/100 s", "2×"]
  tab.type("Its top rate", "40")
  expect dials(tab) == ["40 fps", "1/100 s", "5/3×"]
  expect not tab.is_checked("Cinema")
}

test "only the ticked rates, times and angles are advised" {
  tab = open_tab("/")
  tab.click("Camera")
  tab.click("50")
  tab.click("59.94")
  expect dials(tab) == ["59.94 fps", "1/100 s", "2500/1001×"]
  tab.click("1/100")
  expect dials(tab) == ["30 fps", "1/50 s", "5/4×"]
  tab.type("Its shutter", "Only the angles ticked")
  tab.click("40")
  tab.click("48")
  expect dials(tab) == ["48 fps", "172.8°", "2×"]
  tab.click("172.8°")
  expect dials(tab) == ["40 fps", "144°", "5/3×"]
}

// 1/80 and 1/125 are equally near the 1/100 that a natural blur asks for at 50 fps.
test "the same ticks give the same card, whichever was ticked last" {
  tab = open_tab("/")
  tab.click("Lights")
  tab.click("Remove lamp 1")
  tab.click("Camera")
  tab.click("1/100")
  time = each("1/80", "1/125")
  tab.click(time)
  tab.click(time)
  expect dials(tab) == ["50 fps", "1/125 s", "25/12×"]
}

test "the ticks show just what the camera has" {
  tab = open_tab("/")
  tab.click("Camera")
  expect tab.is_checked("50") and not tab.is_checked("48")
  expect tab.is_checked("1/125") and not tab.is_checked("1/120")
  tab.type("Its shutter", "Only the angles ticked")
  expect tab.is_checked("172.8°") and not tab.is_checked("216°")
}
