import test_tabs { css, wait }
import ../helpers { SilentSpeaker, build, call_midnight, open_chapel, text_of }
import ../sound/speaker { Speaker }

with test_tabs, Speaker = SilentSpeaker {}

test "the bell sends out a ring for each strike, and keeps still for the bench" {
  tab = open_chapel()
  tab.click("Listen")
  wait(200ms)
  for strikes in [0, 0, 0, 0, 2, 0, 0, 1, 0, 0, 1, 0] {
    expect tab.count(css(".ring")) == strikes
    wait(440ms)
  }

  build(tab, 1, 6, 5)
  tab.click("Bench, beats 1–12")
  wait(2s)
  expect tab.count(css(".ring")) == 0
}

test "the wheels stay behind their hatches until the game is over" {
  tab = open_chapel()
  expect tab.count(css(".shutter")) == 3 and tab.count(css(".gear")) == 0
  call_midnight(tab, 173)
  expect tab.count(css(".shutter")) == 0 and text_of(tab, ".scene .lap") == "6 | 11 | 14"
}
