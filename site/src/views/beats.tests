import test_tabs { css }
import ../helpers {
  SilentSpeaker, build, cell, listen, marks, open_chapel, open_lighthouse, text_of,
}
import ../sound/speaker { Speaker }

with test_tabs, Speaker = SilentSpeaker {}

test "each beat shows a bell for every wheel that strikes on it" {
  tab = open_chapel()
  listen(tab, 170)
  listen(tab, 1)
  expect text_of(tab, ".stretch h4") == "Beats 1–12 | Beats 170–181"
  expect marks(tab, 1) == [0, 0, 0, 0, 2, 0, 0, 1, 0, 0, 1, 0]
  expect marks(tab, 170) == [0, 0, 0, 3, 0, 0, 0, 0, 0, 1, 0, 0]
}

test "a rival's strikes replace the bells that they explain, and the rest are extra" {
  tab = open_chapel()
  listen(tab, 1)
  build(tab, 2, 3, 2)
  expect marks(tab, 1, ".explained.axle-1") == [0, 0, 0, 0, 1, 0, 0, 1, 0, 0, 1, 0]
  expect marks(tab, 1, ".extra") == [0, 1, 0, 0, 0, 0, 0, 0, 0, 0, 0, 0]
  expect marks(tab, 1) == [0, 0, 0, 0, 1, 0, 0, 0, 0, 0, 0, 0]
  tab.click("First strike of wheel 2, one more")
  tab.click("Lap of wheel 2, one more")
  expect text_of(tab, ".agreement") == "3 unexplained 2 extra"
  tab.click("Remove wheel 2")
  expect text_of(tab, ".agreement") == "4 unexplained"
}

test "the true wheels match every stretch" {
  tab = open_chapel()
  for start in [1, 5000] { listen(tab, start) }
  build(tab, 1, 14, 5)
  build(tab, 2, 6, 5)
  build(tab, 3, 11, 8)
  expect text_of(tab, ".agreement") == "Matched | Matched"
  expect text_of(tab, "[data-start='1'] .explained") == "14 | 6 | 11 | 6"
}

test "the keyboard keeps its place in the log as beats come and go" {
  tab = open_lighthouse()
  tab.focus(cell(81))
  build(tab, 1, 40, 2)
  expect text_of(tab, ".log [tabindex='0'] .beat-number") == "81"
  tab.focus(cell(82))
  tab.click("Remove wheel 1")
  expect text_of(tab, ".log [tabindex='0'] .beat-number") == "2"
}
