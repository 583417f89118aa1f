// Replaying what's been heard, in the keeper's log or in a stretch.
import test_tabs { BrowserTab, css }
import ./helpers { SilentSpeaker, build, listen, open_lighthouse, sounded, text_of }
import ./sound/speaker { Speaker }
import ./sound/synth { Instrument }

with test_tabs, Speaker = SilentSpeaker {}

const log_start = "Replay from beat"

// The beats on which an instrument last sounded, if the first of the twelve was `start`.
fn rang_on(instrument: Instrument, start: Int) -> List<Int> {
  var beats = List<Int>()
  for i, strength in sounded(instrument) { beats.grow_by(strength, start + i) }
  beats
}

fn give_up(tab: BrowserTab) {
  for button in ["Give up", "Show the wheels"] { tab.click(button) }
}

test "the log's Tower plays its first twelve beats, and so does T" {
  tab = open_lighthouse()
  if each(true, false) { tab.press("t") } else { tab.click("Tower, beats 1–12") }
  expect rang_on(:bell, 1) == [2, 6, 10]
  expect tab.is_disabled("Bench, beats 1–12") and tab.is_disabled("Both, beats 1–12")
}

test "listening in the log chooses its start, for Both and for B" {
  tab = open_lighthouse()
  build(tab, 1, 40, 2)
  listen(tab, 73)
  if each(true, false) { tab.press("b") } else { tab.click("Both, beats 73–84") }
  expect rang_on(:bell, 73) == [78, 81] and rang_on(:marimba, 73) == [82]
  expect text_of(tab, ".candles, .suspects")
    == "4 candles left | 6 sets of wheels fit what you've heard."
  expect tab.count(css(".stretch")) == 0
}

test "T plays the newest stretch once there is one, and the log still plays after the end" {
  tab = open_lighthouse()
  listen(tab, 163)
  tab.press("t")
  expect text_of(tab, ".sounding") == "163"
  give_up(tab)
  tab.type(log_start, "85")
  tab.click("Tower, beats 85–96")
  expect rang_on(:bell, 85) == [96]
  expect tab.count(css(".log option")) == 109
  tab.type(log_start, "109")
  expect tab.is_visible("Tower, beats 109–120") and text_of(tab, ".candles") == "3 candles left"
}
