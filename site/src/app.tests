import test_tabs { css, open_blank_tab, open_tab, wait }
import ./helpers {
  SilentSpeaker, cell, listen, open_chapel, open_with, rang_on, sounded, text_of, wheel_shown,
}
import ./sound/speaker { Speaker }
import ./views/crank { crank_to_midnight }

with test_tabs, Speaker = SilentSpeaker {}

// README.md takes a newcomer through this game, so change the two together.
test "a first game can be played as README.md shows it" {
  tab = open_tab("/")
  expect text_of(tab, "h2") == "Gatehouse No. 1"
  tab.click("Listen")
  expect rang_on(:bell, 1) == [2, 9, 10]
  wait(6s)
  expect text_of(tab, ".suspects") == "4 sets of wheels fit what you've heard."
  tab.click("Listen")
  expect rang_on(:bell, 13) == [18, 22]
  wait(6s)
  expect text_of(tab, ".suspects") == "Only one set of wheels fits. You've heard enough."

  for beat in [2, 10, 9, 22] { tab.click(cell(beat)) }
  expect wheel_shown(tab) == "8/2" and wheel_shown(tab, number: 2) == "13/9"
  expect text_of(tab, ".agreement") == "Matched | Matched"

  tab.click("Next strike")
  expect text_of(tab, ".position") == "Bench at beat 2"
  for button in ["Latch wheel 1", "Next strike"] { tab.click(button) }
  expect text_of(tab, ".position") == "Bench at beat 74" and tab.value("Midnight is beat") == ""
  tab.click("Latch wheel 2")
  expect tab.value("Midnight is beat") == "74"

  tab.click("Call midnight")
  expect text_of(tab, ".ending h3") == "Midnight, on beat 74!" and tab.count(css(".earned")) == 3
}

test "a whole game: listen, build, crank, and call the beat that the bench found" {
  tab = open_chapel()
  for start in [1, 13] { listen(tab, start) }
  crank_to_midnight(tab)
  expect tab.value("Midnight is beat") == "173" and tab.count(css(".ending")) == 0
  tab.click("Call midnight")

  expect text_of(tab, ".ending h3") == "Midnight, on beat 173!" and tab.is_focused(css(".ending"))
  expect text_of(tab, ".earned") == "Found it | On the first call | Within 2 candles"
  expect text_of(tab, ".revealed li")
    == "6 Every 6 from beat 5 | 11 Every 11 from beat 8 | 14 Every 14 from beat 5"
  expect sounded(:bell) == [1, 0, 0, 0, 0, 1, 0, 0, 0, 0, 0, 3]
  expect tab.count(css(".revealed .striking")) == 1
  wait(6s)
  expect tab.count(css(".revealed .striking")) == 3
}

test "leaving a tower stops its sound and drops what was half done, but keeps the game" {
  tab = open_chapel()
  listen(tab, 1)
  tab.click(cell(5))
  tab.type("Midnight is beat", "99")
  tab.click("Listen")
  tab.click("Next chapel")
  expect sounded(:bell).sum() == 0 and tab.count(css(".stretch")) == 0
  expect tab.value("From beat") == "1" and tab.value("Midnight is beat") == ""
  tab.back()
  expect tab.count(css(".stretch")) == 2 and tab.value("From beat") == "25"
  expect tab.count(css(".sounding, .beat[aria-pressed=true]")) == 0
}

test "a random series of clicks, keys and reloads doesn't break the page" {
  set_time_limit(300s)
  tab = if each(true, false) {
    open_with("chapel-1", [1], [(6, 5)])
  } else {
    open_with("lighthouse-1", [146], [(40, 2)])
  }

  tab.run_random_steps(120)
}
