import test_tabs { css, open_tab }
import ./helpers {
  SilentSpeaker, build, call_midnight, cell, listen, open_chapel, open_with, text_of,
}
import ./sound/speaker { Speaker }

with test_tabs, Speaker = SilentSpeaker {}

test "the largest tower fits a phone, a tablet and a small laptop" {
  set_time_limit(300s)
  tab = open_tab("/?tower=cathedral-1")
  tab.resize(each(340, 870, 1170), 800)
  listen(tab, 999_999_999_000)
  build(tab, 1, 31, 22)
  expect not tab.overflows_horizontally(css("html, .panel"))
  call_midnight(tab, 1_924_502)
  expect not tab.overflows_horizontally(css("html, .panel"))
}

test "the notebook's longest sentence fits beside Undo, and doesn't move the beats" {
  set_time_limit(300s)
  tab = open_with("gatehouse-4", [1], [(8, 5)])
  tab.resize(each(340, 870), 800)
  room = tab.bounding_box(css(".calipers-line")).height
  for beat in [3, 8] { tab.click(cell(beat)) }
  expect text_of(tab, ".calipers").contains("on beat 13") and tab.is_visible("Undo")
  expect tab.bounding_box(css(".calipers")).height <= room
  expect tab.bounding_box(css(".calipers-line")).height == room
}

test "a random series of clicks, keys and reloads doesn't break the page" {
  set_time_limit(300s)
  tab = open_chapel()
  listen(tab, 1)
  build(tab, 1, 6, 5)
  tab.run_random_steps(120)
}
