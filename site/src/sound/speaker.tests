import test_tabs { css, wait }
import ../helpers { open_chapel, text_of }

// The other page tests have a silent speaker, which spares them from starting Chromium.
test "the browser's own audio takes a stretch, and then one that interrupts it" with test_tabs {
  set_time_limit(120s)
  tab = open_chapel()
  tab.click("Listen")
  wait(1s)
  tab.click("Tower, beats 1–12")
  expect text_of(tab, ".sounding") == "1"
  tab.click("Tower, beats 1–12")
  expect tab.count(css(".sounding")) == 0
}
