import test_tabs { css, open_tab }
import ./helpers { SilentSpeaker, build, call_midnight, listen, open_chapel }
import ./sound/speaker { Speaker }

with test_tabs, Speaker = SilentSpeaker {}

test "the largest tower fits a phone, a tablet and a small laptop" {
  set_time_limit(300s)
  tab = open_tab("/?tower=cathedral-1")
  tab.resize(each(340, 870, 1170), 800)
  listen(tab, 999_999_999_000)
  build(tab, 1, 31, 22)
  expect not tab.overflows_horizontally(css("html, .panel"))
  call_midnight(tab, 1_924_502)
  expect not tab.overflows_horizontally(css("html, .panel"))
}

test "a random series of clicks, keys and reloads doesn't break the page" {
  set_time_limit(300s)
  tab = open_chapel()
  listen(tab, 1)
  build(tab, 1, 6, 5)
  tab.run_random_steps(120)
}
