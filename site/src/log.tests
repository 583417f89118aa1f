import random
import test_tabs { BrowserTab, css }
import ./helpers {
  SilentSpeaker, build, call_midnight, cell, listen, open_chapel, open_lighthouse, open_with,
  sounded, text_of,
}
import ./rules/level { Level }
import ./rules/puzzle { Puzzle }
import ./sound/speaker { Speaker }

with test_tabs, Speaker = SilentSpeaker {}

const six_fit = "6 sets of wheels fit what you've heard."
const the_log = "2 | 6 | 10 | 78 | 81 | 96"

fn logged(tab: BrowserTab) -> Text { text_of(tab, ".log .beat-number") }

test "the log shows the beats on which the tower strikes, and says that the rest are silent" {
  tab = open_lighthouse()
  expect logged(tab) == the_log and text_of(tab, ".log .agreement") == "6 unexplained"
  for beat in [2, 6, 10, 78, 81, 96] {
    expect tab.name_of(cell(beat)) == "Beat {beat}: 1 strike, 1 unexplained"
  }

  expect text_of(tab, ".log .hint").ends_with("The rest are silent.")
}

test "a chapel has no log" {
  tab = open_chapel()
  expect tab.count(css(".log, .suspects")) == 0 and tab.value("From beat") == "1"
}

test "two beats of the log build a wheel, and the log gains the beats that only the bench strikes" {
  tab = open_lighthouse()
  for beat in [2, 78] { tab.click(cell(beat)) }
  expect tab.value("Lap of wheel 1") == "76" and tab.value("First strike of wheel 1") == "2"
  expect logged(tab) == the_log and text_of(tab, ".log .agreement") == "4 unexplained"
  tab.type("Lap of wheel 1", "40")
  expect logged(tab) == "2 | 6 | 10 | 42 | 78 | 81 | 82 | 96"
  expect text_of(tab, ".log .agreement") == "5 unexplained 2 extra"
  expect tab.name_of(cell(42)) == "Beat 42: 0 strikes, 1 extra on the bench"
}

test "the keyboard builds a wheel from the log, a stretch or one of each" {
  tab = open_with("lighthouse-1", [146, 220], [])
  tab.focus(cell(2))
  for key in ["right", "enter", "end", "enter", "left", "enter"] { tab.press(key) }

  // Tab passes the stretch's Tower, Bench and Both.
  for _ in 0..4 { tab.press("tab") }
  for _ in 146..152 { tab.press("right") }
  tab.press("enter")
  for key in ["right", "right", "enter", "tab", "tab", "tab", "tab", "end", "left", "enter"] {
    tab.press(key)
  }

  expect text_of(tab, ".axles .lap") == "90 | 71 | 76"
  expect text_of(tab, ".agreement") == "Matched | Matched | Matched"
}

test "the keyboard keeps its place in the log as beats come and go" {
  tab = open_lighthouse()
  tab.focus(cell(81))
  build(tab, 1, 40, 2)
  expect text_of(tab, ".log [tabindex='0'] .beat-number") == "81"
  tab.focus(cell(82))
  tab.click("Remove wheel 1")
  expect text_of(tab, ".log [tabindex='0'] .beat-number") == "2"
}

test "a pick is dropped if its beat leaves the page, and otherwise kept" {
  tab = open_with("lighthouse-1", [110], [(40, 2)])
  beat = each(42, 78, 110)
  tab.click(cell(beat))
  tab.click("Remove wheel 1")
  expect text_of(tab, ".calipers").starts_with("From beat {beat},") == (beat != 42)
}

test "whatever the bench, the log has a mark for each strike, and no other beat" {
  seed = each(0..8)
  var rng = random.new(seed)
  level = if seed % 2 == 0 { Level.lighthouse } else { :observatory }
  puzzle = Puzzle { level, number: rng.between(2, 999_999) }
  hidden = puzzle.deal().wheels.map(wheel => (wheel.lap, wheel.first))
  rivals = [hidden[0], (rng.between(40, 99), rng.between(1, 40)), hidden[rng.below(2)]]
  tab = open_with(puzzle.code(), [], rivals)

  var shown = List<Text>()
  for beat in 1..=120 {
    tower = hidden.count(((lap, first)) => beat % lap == first % lap)
    bench = rivals.count(((lap, first)) => beat % lap == first % lap)
    if tower + bench == 0 { continue }
    shown.push("{beat}")
    marks = [".explained", ".unexplained", ".extra"].map(
      kind => Int(tab.count(css("[data-beat='{beat}'] {kind}")))
    )
    expect marks == [min(tower, bench), max(tower - bench, 0), max(bench - tower, 0)]
  }

  expect logged(tab) == shown.join(" | ")
}

test "the lesson's wheels are cranked to midnight in three presses" {
  tab = open_with("lighthouse-1", [], [(71, 10), (76, 2), (90, 6)])
  for (beat, wheel) in [("2", 2), ("1,446", 3), ("158,766", 1)] {
    tab.click("Next strike")
    expect text_of(tab, ".position") == "Bench at beat {beat}"
    tab.click("Latch wheel {wheel}")
  }

  expect tab.value("Midnight is beat") == "158766" and tab.is_disabled("Next strike")
}

test "the log is counted from the start, and its beats are free to replay" {
  tab = open_lighthouse()
  expect text_of(tab, ".candles, .suspects") == "4 candles left | {six_fit}"
  listen(tab, 73)
  expect sounded(:bell) == [0, 0, 0, 0, 0, 1, 0, 0, 1, 0, 0, 0]
  listen(tab, 109)
  expect text_of(tab, ".candles, .price") == "4 candles left | Free: you've heard it"
  listen(tab, 110)
  expect text_of(tab, ".candles, .suspects") == "3 candles left | {six_fit}"
}

test "listening straight on takes a candle more than par" {
  tab = open_lighthouse()
  for start in [121, 133] { listen(tab, start) }
  expect text_of(tab, ".suspects") == six_fit
  listen(tab, 145)
  expect text_of(tab, ".suspects") == "Only one set of wheels fits. You've heard enough."
  call_midnight(tab, 158_766)
  expect text_of(tab, ".earned") == "Found it | On the first call"
}

test "the log doesn't count toward par" {
  tab = open_lighthouse()
  for start in [1, 121, 146] { listen(tab, start) }
  call_midnight(tab, 158_766)
  expect text_of(tab, ".earned") == "Found it | On the first call | Within 2 candles"
}

test "a call in the log is spared, and one beyond it is a clue that outlasts a reload" {
  tab = open_lighthouse()
  for beat in [78, 100, 120] {
    call_midnight(tab, beat)
    expect text_of(tab, ".spared")
      == "You've already heard that beat {beat} isn't midnight. That call wasn't counted."
  }

  call_midnight(tab, 146)
  for _ in 0..2 {
    expect text_of(tab, ".candles, .suspects, .calls")
      == "4 candles left | 4 sets of wheels fit what you've heard. | 2 calls left"
    expect logged(tab) == the_log
    tab.reload()
  }
}
