import test_tabs { open_tab }
import ../helpers { dials }

with test_tabs

test "each lamp that's added has to be steady too" {
  tab = open_tab("/")
  tab.click("Lights")
  expect tab.is_disabled("Add Lamps on 50 Hz mains")
  tab.click("Add Dimmed LEDs")
  expect dials(tab)[1] == "1/100 s"
  tab.type("Pulses a second of lamp 2", "250")
  expect dials(tab)[1] == "1/50 s"
  expect tab.is_visible(
    "To span whole pulses, the shutter has to be open for 1/50 s or a multiple of it."
  )
  tab.click("Remove lamp 1")
  expect tab.value("Pulses a second of lamp 1") == "250"
  expect dials(tab)[1] == "1/125 s"
  tab.click("Remove lamp 1")
  expect tab.is_visible("Nothing pulses, so any shutter time is steady.")
}
