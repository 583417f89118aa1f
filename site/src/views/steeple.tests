import test_tabs { BrowserTab, css, wait }
import ../helpers { SilentSpeaker, build, call_midnight, open_chapel, text_of }
import ../sound/speaker { Speaker }

with test_tabs, Speaker = SilentSpeaker {}

test "the bell sends out a ring for each strike, and keeps still for the bench" {
  tab = open_chapel()
  tab.click("Listen")
  wait(200ms)
  for strikes in [0, 0, 0, 0, 2, 0, 0, 1, 0, 0, 1, 0] {
    expect tab.count(css(".ring")) == strikes
    wait(440ms)
  }

  build(tab, 1, 6, 5)
  tab.click("Bench, beats 1–12")
  wait(2s)
  expect tab.count(css(".ring")) == 0
}

test "the wheels stay behind their hatches until the game is over" {
  tab = open_chapel()
  expect tab.count(css(".shutter")) == 3 and tab.count(css(".gear")) == 0
  call_midnight(tab, 173)
  expect tab.count(css(".shutter")) == 0 and text_of(tab, ".scene .lap") == "6 | 11 | 14"
}

fn long_hand(tab: BrowserTab) -> Text { tab.attribute(css(".hand.long"), "style") else "" }

test "the clock waits at five to midnight, counts off a stretch, and ends on twelve" {
  set_time_limit(120s)
  tab = open_chapel()
  expect long_hand(tab).contains(" 330deg")
  tab.click("Listen")
  wait(1s)
  expect long_hand(tab).contains(" 90deg")
  call_midnight(tab, 173)
  wait(6s)
  expect long_hand(tab).contains(" 360deg")
}
