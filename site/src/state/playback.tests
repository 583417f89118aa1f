import test_tabs { css, wait }
import ../helpers { SilentSpeaker, listen, open_chapel, sounded, text_of }

with test_tabs, Speaker = SilentSpeaker {}

test "a new stretch is sounded, and written down in time with the sound" {
  tab = open_chapel()
  tab.click("Listen")
  expect sounded(:bell) == [0, 0, 0, 0, 2, 0, 0, 1, 0, 0, 1, 0]
  wait(2s)
  expect text_of(tab, ".sounding") == "5" and tab.count(css(".to-come")) == 7
  wait(3300ms)
  expect tab.count(css(".sounding, .to-come")) == 0
}

test "a replay is free, takes over from what was playing, and can be stopped" {
  tab = open_chapel()
  for start in [170, 1, 13] { listen(tab, start) }
  tab.click("Listen")
  tab.click("Tower, beats 170–181")
  expect sounded(:bell) == [0, 0, 0, 3, 0, 0, 0, 0, 0, 1, 0, 0]
  expect text_of(tab, ".sounding") == "170" and tab.count(css(".to-come")) == 0
  expect text_of(tab, ".candles") == "0 candles left"

  tab.click("Tower, beats 170–181")
  wait(1s)
  expect sounded(:bell).sum() == 0 and tab.count(css(".sounding")) == 0
}

test "muting silences the page, even after a reload" {
  tab = open_chapel()
  tab.click("Listen")
  tab.click("Mute")
  tab.reload()
  listen(tab, 1)
  expect sounded(:bell).sum() == 0
  tab.click("Mute")
  listen(tab, 1)
  expect sounded(:bell).sum() == 4
}
