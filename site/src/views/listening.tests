import test_tabs { css, open_tab, wait }
import ../helpers { SilentSpeaker, listen, marks, open_chapel, text_of }
import ../sound/speaker { Speaker }

with test_tabs, Speaker = SilentSpeaker {}

test "each beat shows a bell for every wheel that strikes on it" {
  tab = open_chapel()
  listen(tab, 170)
  listen(tab, 1)
  expect text_of(tab, ".stretch h4") == "Beats 1–12 | Beats 170–181"
  expect marks(tab, 1) == [0, 0, 0, 0, 2, 0, 0, 1, 0, 0, 1, 0]
  expect marks(tab, 170) == [0, 0, 0, 3, 0, 0, 0, 0, 0, 1, 0, 0]
}

test "a new stretch burns a candle, and the field moves on to the next" {
  tab = open_chapel()
  expect text_of(tab, ".candles") == "4 candles left"
    and text_of(tab, ".price") == "Burns one candle"
  tab.click("Listen")
  expect text_of(tab, ".candles") == "3 candles left" and tab.count(css(".candle.lit")) == 3
  expect tab.value("From beat") == "13"
}

test "with no candles, beats that have been heard are still free" {
  tab = open_chapel()
  for start in [1, 13, 100, 200] { listen(tab, start) }
  expect tab.is_disabled("Listen") and text_of(tab, ".price") == "Only replays are left"
  listen(tab, 7)
  expect text_of(tab, ".price") == "Free: you've heard it" and tab.count(css(".stretch")) == 4
}

test "an entry that isn't a beat costs nothing" {
  tab = open_chapel()
  tab.type("From beat", each("", "0", "-4", "2.5", "soon", "1000000000000"))
  tab.click("Listen")
  expect text_of(tab, ".candles") == "4 candles left"
}

test "the very last stretch can be heard" {
  tab = open_chapel()
  listen(tab, 999_999_999_999)
  expect text_of(tab, ".stretch h4") == "Beats 999,999,999,999–1,000,000,000,010"
  expect tab.texts(css(".beat-number"))[..3] == ["’99", "’00", "’01"]

  // That beat leaves 3, 0 and 7 when it's divided by 6, 11 and 14.
  expect marks(tab, 999_999_999_999) == [0, 0, 1, 0, 0, 0, 0, 0, 2, 0, 0, 0]
}

test "the page says when enough has been heard" {
  tab = open_chapel()
  listen(tab, 1)
  expect text_of(tab, ".suspects") == "12 sets of wheels fit what you've heard."
  listen(tab, 13)
  expect text_of(tab, ".suspects") == "Only one set of wheels fits. You've heard enough."
}

test "a double click burns only one candle" {
  tab = open_chapel()
  tab.double_click("Listen")
  expect text_of(tab, ".candles") == "3 candles left"
  wait(1s)
  tab.click("Listen")
  expect text_of(tab, ".candles") == "2 candles left"
}

test "a count that was cut short isn't given as exact" {
  tab = open_tab("/?tower=cathedral-1")
  listen(tab, 1)
  expect text_of(tab, ".suspects") == "More than 99 sets of wheels fit what you've heard."
}
