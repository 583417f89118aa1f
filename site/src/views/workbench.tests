import test_tabs { BrowserTab, css, wait }
import ../helpers { SilentSpeaker, build, listen, open_chapel, open_with, text_of }
import ../sound/speaker { Speaker }

with test_tabs, Speaker = SilentSpeaker {}

fn rotation(tab: BrowserTab) -> Text { tab.attribute(css(".axles .rotor"), "style") else "" }

test "a rival turns a tooth on each beat, and goes on forward as it strikes" {
  set_time_limit(120s)
  tab = open_chapel()
  listen(tab, 1)
  build(tab, 1, 4, 1)
  tab.click("Bench, beats 1–12")
  wait(500ms)
  expect rotation(tab).contains(" 90deg") and tab.count(css(".axles .striking")) == 0
  wait(1400ms)
  expect rotation(tab).contains(" 360deg") and tab.count(css(".axles .striking")) == 1
}

test "the steppers go round, and a shortened wheel keeps its strike" {
  tab = open_chapel()
  build(tab, 1, 14, 1)
  tab.click("First strike of wheel 1, one less")
  expect tab.value("First strike of wheel 1") == "14"
  tab.click("Lap of wheel 1, one more")
  expect tab.value("Lap of wheel 1") == "3" and tab.value("First strike of wheel 1") == "2"
}

test "a slow tower's bench takes a wheel of 99, and keeps it" {
  tab = open_with("observatory-1", [], [(99, 99)])
  tab.reload()
  tab.click("Next strike")
  expect text_of(tab, ".axles .lap, .position") == "99 | Bench at beat 99"
  tab.click("Lap of wheel 1, one more")
  expect tab.value("Lap of wheel 1") == "40"
}

test "a new wheel has a lap of its own, and a repeated lap gets a warning" {
  tab = open_chapel()
  for number in [1, 2] { tab.click("Add wheel {number}") }
  expect tab.is_focused("Lap of wheel 2") and tab.count(css(".twins")) == 0
  tab.click("Lap of wheel 2, one less")
  expect tab.count(css(".twins")) == 1
}
