import test_tabs { css, open_tab }

with test_tabs

test "the bar gives the shutter's time and no cue, even where the row gives its angle" {
  tab = open_tab("/")
  tab.click("Rap verse")
  expect tab.texts(css(".summary")) == ["40 fps · 144° · song at 8/5× · cue 0:00.000"]
  expect tab.texts(css("#verdict")) == ["40 fps · 1/100 s · song at 8/5×"]
}
