// No claim can say what a view draws. So this plays the same game in two towers that differ only on
// beats that haven't been heard, and compares what the page draws and sounds.
import test_tabs { BrowserTab, css, open_tab, wait }
import ./helpers { SilentSpeaker, build, call_midnight, cell, latch_all, text_of }
import ./rules/level { Level }
import ./rules/puzzle { Puzzle }
import ./rules/tower { Tower }
import ./rules/wheel { strength }
import ./sound/score { beat_time }
import ./sound/speaker { Speaker }
import ./sound/synth { Note }

with test_tabs, Speaker = SilentSpeaker {}

// These two towers sound the same in any log, and on the twelve beats that come next.
table twins_in(level: Level) -> (Int, Int) {
  :gatehouse   => (11, 28)
  :chapel      => (2, 30)
  :guildhall   => (11, 49)
  :abbey       => (142, 171)
  :cathedral   => (69, 76)
  :lighthouse  => (160, 1030)
  :observatory => (6761, 11507)
}

// Finds `guess`'s midnight on the bench, and stops just short of calling it. In one twin that's all
// correct, and in the other it isn't. Returns what was seen and heard on the way.
fn play(puzzle: Puzzle, guess: Tower, miss: Int, look: fn(BrowserTab) -> List<Text>) -> List<Text> {
  tab = open_tab("/?tower={puzzle.code()}", browser: puzzle.code())
  earlier_sounds = Speaker.play.calls.size
  var seen: List<Text> = [glance(tab)]

  start = puzzle.level.log_size + 1
  if puzzle.level.is_slow() { tab.type("From beat", "{start}") }
  tab.click("Listen")
  seen.append(watch_a_stretch(tab))
  tab.type("From beat", "{guess.midnight}")
  for beat in [13, miss, miss] {
    call_midnight(tab, beat)
    seen.push(glance(tab))
  }

  tab.click(cell(start))
  tab.hover(cell(start + 8))
  seen.append(look(tab))
  tab.press("escape")
  for axle, wheel in guess.wheels {
    build(tab, axle + 1, wheel.lap, wheel.first)
    seen.push(glance(tab))
  }

  latch_all(tab)
  expect tab.value("Midnight is beat") == "{guess.midnight}" and tab.is_visible("2 calls left")
  seen.append(look(tab))
  for piece in ["Tower", "Bench", "Both"] {
    tab.click("{piece}, beats {start}–{start + 11}")
    seen.append(watch_a_stretch(tab))
  }

  for call in Speaker.play.calls[earlier_sounds..] {
    seen.push(call.args.notes.map(note => describe(note)).join(", "))
  }

  tab.close()
  seen.map(line => line.replace("No. {puzzle.number}", "No. N"))
}

fn glance(tab: BrowserTab) -> Text { "{tab.count(css("*"))} elements: {text_of(tab, ".page")}" }

fn watch_a_stretch(tab: BrowserTab) -> List<Text> {
  var seen = List<Text>()
  for _ in 0..=12 {
    seen.push(glance(tab))
    wait(beat_time + 1ms)
  }

  seen
}

fn describe(note: Note) -> Text {
  "{note.instrument.name} {note.at} {note.pitch} {note.volume} {note.pan}"
}

fn expect_twins_alike(level: Level, look: fn(BrowserTab) -> List<Text>) {
  numbers = twins_in(level)
  (one, other) = (Puzzle { level, number: numbers.0 }, Puzzle { level, number: numbers.1 })
  (tower, twin) = (one.deal(), other.deal())
  expect tower.hear_up_to(level.log_size + 12) == twin.hear_up_to(level.log_size + 12)
  expect tower.midnight != twin.midnight
  var miss = level.log_size + 61
  while strength(tower.wheels, miss) != 1 or strength(twin.wheels, miss) != 1 { miss += 1 }

  (in_one, in_other) = (play(one, tower, miss, look), play(other, tower, miss, look))
  for i, line in in_one { expect in_other.get(i) == line }
  expect in_one.size == in_other.size
}

test "towers that have sounded the same read and sound the same until the end" {
  set_time_limit(300s)

  // The first line is the address.
  expect_twins_alike(Level.all[each(0..7)], tab => tab.screen().lines()[1..].map(line => "{line}"))
}

const attributes: List<Text> = ["class", "style", "aria-label", "data-tip", "transform"]

// A line for this element, and for each one inside it, whether or not it's hidden.
fn outline(tab: BrowserTab, selector: Str) -> List<Text> {
  values = attributes.map(name => tab.attribute(css(selector), name) else "")
  var lines: List<Text> = [values.join(" | ")]
  for child in 1..=tab.count(css("{selector} > *")) {
    lines.append(outline(tab, "{selector} > :nth-child({child})"))
  }

  lines
}

test "towers that have sounded the same are styled and labeled the same" {
  set_time_limit(300s)
  expect_twins_alike(:gatehouse, tab => outline(tab, ".page"))
}
