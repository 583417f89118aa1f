// The tower's answer to the crank.
import random
import test_tabs { BrowserTab, css, role }
import ./helpers { SilentSpeaker, build, call_midnight, listen, open_chapel, open_with, text_of }
import ./rules/level { Level }
import ./rules/puzzle { Puzzle }
import ./rules/wheel { Wheel }
import ./sound/speaker { Speaker }
import ./sound/synth { Note, record }

with test_tabs, Speaker = SilentSpeaker {}

fn expect_line(tab: BrowserTab, beat: Int, line: Str) {
  expect text_of(tab, ".position, .reading") == "Bench at beat {beat.with_commas()} | {line}"
}

fn last_notes() -> List<Note> {
  call = Speaker.play.calls.last() else panic("nothing was played")
  call.args.notes
}

// What last sounded, apart from the clock's tick, all of which has to start at once.
fn last_strikes() -> Text {
  expect last_notes().all(note => note.at == 0.0)
  strikes = last_notes().filter(note => note.instrument != :tick)
  strikes.map(note => describe(note)).join(", ")
}

fn describe(note: Note) -> Text {
  side = if note.pan < 0.5 { "left" } else if note.pan > 0.5 { "right" } else { "middle" }
  "{note.instrument.name} {(note.volume / 0.12).to_fixed(0)} {side}"
}

fn on_the_chapels_first_strike() -> BrowserTab {
  tab = open_with("chapel-1", [1], [(6, 5)])
  expect_line(tab, 1, "Tower: silent. Bench: silent.")
  tab.click("Next strike")
  tab
}

test "the tower answers Next strike, and that costs nothing" {
  tab = on_the_chapels_first_strike()
  expect_line(tab, 5, "Tower: 2 strikes. Bench: 1 strike.")
  expect last_strikes() == "bell 2 left, marimba 1 right"
  expect text_of(tab, ".candles, .calls") == "3 candles left | 3 calls left"
}

test "the tower answers the crank forward and back" {
  tab = on_the_chapels_first_strike()
  for _ in 0..3 { tab.press("c") }
  expect_line(tab, 8, "Tower: 1 strike. Bench: silent.")
  expect last_strikes() == "bell 1 left"
  tab.click("Crank back")
  expect_line(tab, 7, "Tower: silent. Bench: silent.")
  expect last_strikes() == ""
}

test "the line keeps up with the wheels and survives a reload, without a sound" {
  tab = on_the_chapels_first_strike()
  for _ in 0..3 { tab.click("Crank +1") }
  sounds = Speaker.play.calls.size
  build(tab, 2, 11, 8)
  expect_line(tab, 8, "Tower: 1 strike. Bench: 1 strike.")
  tab.reload()
  expect_line(tab, 8, "Tower: 1 strike. Bench: 1 strike.")
  tab.type("First strike of wheel 1", "2")
  expect_line(tab, 8, "Tower: 1 strike. Bench: 2 strikes.")
  tab.click("Remove wheel 2")
  expect_line(tab, 8, "Tower: 1 strike. Bench: 1 strike.")
  expect Speaker.play.calls[sounds..].all(call => call.args.notes.is_empty())
}

test "Next strike steps through the keeper's log" {
  tab = open_with("lighthouse-1", [], [(40, 2)])
  tab.click("Next strike")
  expect_line(tab, 2, "Tower: 1 strike. Bench: 1 strike.")
  expect last_strikes() == "bell 1 left, marimba 1 right"
  tab.click("Next strike")
  expect_line(tab, 42, "Tower: silent. Bench: 1 strike.")
  expect last_strikes() == "marimba 1 right"
  tab.click("Rewind")
  expect_line(tab, 1, "Tower: silent. Bench: silent.")
  expect last_strikes() == ""
  expect text_of(tab, ".candles, .suspects")
    == "4 candles left | 6 sets of wheels fit what you've heard."
}

fn on_the_chapels_midnight(heard: [Int]) -> BrowserTab {
  tab = open_with("chapel-1", heard, [(6, 5), (11, 8), (14, 5)])
  for button in ["Next strike", "Latch wheel 1", "Latch wheel 3", "Next strike"] {
    tab.click(button)
  }

  tab
}

test "cranking to a midnight that's been heard doesn't win until it's called" {
  tab = on_the_chapels_midnight([1, 168])
  expect_line(tab, 173, "Tower: 3 strikes. Bench: 3 strikes.")
  expect last_strikes() == "bell 3 left, marimba 3 right"
  recording = record(last_notes())
  expect (recording.left + recording.right).all(sample => sample.abs() < 1.0)
  tab.click("Latch wheel 2")
  expect tab.value("Midnight is beat") == "173" and tab.count(css(".ending")) == 0
  expect text_of(tab, ".candles, .calls") == "2 candles left | 3 calls left"
  tab.click("Call midnight")
  expect text_of(tab, ".ending h3") == "Midnight, on beat 173!"
}

test "the crank doesn't confirm a midnight that hasn't been heard" {
  tab = on_the_chapels_midnight([1])
  expect_line(tab, 173, "Tower: not heard yet. Bench: 3 strikes.")
  expect last_strikes() == "marimba 3 middle"
  tab.click("Latch wheel 2")
  expect tab.value("Midnight is beat") == "173"
}

test "the tower answers on a beat once it's heard or wrongly called, or the game is over" {
  tab = open_with("lighthouse-1", [], [(76, 2)])
  for _ in 0..3 { tab.click("Next strike") }
  expect_line(tab, 154, "Tower: not heard yet. Bench: 1 strike.")
  match each(0..4) {
    0 => listen(tab, 143)
    1 => call_midnight(tab, 154)
    2 => call_midnight(tab, 158_766)
    else => for button in ["Give up", "Show the wheels"] { tab.click(button) }
  }

  expect_line(tab, 154, "Tower: 1 strike. Bench: 1 strike.")
  for button in ["Crank +1", "Crank back"] { tab.click(button) }
  expect last_strikes() == "bell 1 left, marimba 1 right"
}

test "a muted crank shows the same lines, and sounds nothing" {
  tab = open_chapel()
  tab.click("Mute")
  listen(tab, 1)
  build(tab, 1, 6, 5)
  expect_line(tab, 1, "Tower: silent. Bench: silent.")
  tab.click("Next strike")
  expect_line(tab, 5, "Tower: 2 strikes. Bench: 1 strike.")
  expect Speaker.play.calls.all(call => call.args.notes.is_empty())
}

test "a screen reader is given the beat and the line together" {
  tab = on_the_chapels_first_strike()
  expect tab.texts(role(:status)).count(words => words.contains("Bench at beat")) == 1
  expect text_of(tab, "[role=status][aria-atomic=true] > p")
    == "Bench at beat 5 | Tower: 2 strikes. Bench: 1 strike."
}

// These are measured from the crank, since a click may scroll the page.
fn button_places(tab: BrowserTab) -> List<(F64, F64)> {
  crank = tab.bounding_box(css(".crank"))
  tab.bounding_boxes(css(".crank button")).map(box => (box.x - crank.x, box.y - crank.y))
}

test "the line fits a phone, and the crank's buttons stay put as it changes" {
  set_time_limit(300s)
  tab = open_with("cathedral-1", [2], List.filled(6, (12, 2)))
  for width in [320, 390, 1366] {
    tab.resize(width, 800)
    tab.click("Rewind")
    expect_line(tab, 1, "Tower: not heard yet. Bench: silent.")
    places = button_places(tab)
    for button in ["Next strike", "Crank +1", "Next strike"] {
      tab.click(button)
      expect button_places(tab) == places
      expect not tab.overflows_horizontally(css("html, .panel, .crank, .reading"))
    }

    // No line is longer than this one.
    expect_line(tab, 14, "Tower: not heard yet. Bench: 6 strikes.")
  }
}

fn count_by_hand(wheels: [Wheel], beat: Int) -> Int {
  wheels.count(wheel => beat % wheel.lap == wheel.first % wheel.lap)
}

table spelled(strikes: Int?) -> Text {
  none    => "not heard yet"
  some(0) => "silent"
  some(1) => "1 strike"
  some(n) => "{n} strikes"
}

fn strikes_for(tower: Int?, bench: Int) -> Text {
  var strikes = List<Text>()
  if tower is some(count) and count > 0 { strikes.push("bell {count} left") }
  if bench > 0 {
    strikes.push("marimba {bench} {if tower is none { "middle" } else { "right" }}")
  }

  strikes.join(", ")
}

test "at every level, each turn shows and sounds just what's known to be true, for free" {
  set_time_limit(300s)
  level = Level.all[each(0..7)]
  var rng = random.new(Int(level))
  puzzle = Puzzle { level, number: rng.between(2, 999_999) }
  hidden = puzzle.deal().wheels

  // One rival is the tower's, and the other needn't be. The stretch leaves a gap after any log.
  rivals = [hidden[0], Wheel { lap: level.shortest_lap, first: 2 }]
  start = level.log_size + 4
  tab = open_with(puzzle.code(), [start], rivals.map(wheel => (wheel.lap, wheel.first)))
  left = text_of(tab, ".candles, .calls, .suspects")
  tab.focus("Mute")
  for turn in 0..60 {
    if turn % 20 == 19 {
      tab.click("Rewind")
    } else {
      tab.press(["c", "c", "x", "n"][rng.below(4)])
    }

    beat = text_of(tab, ".position b").replace(",", "").to_int() else panic("it isn't a beat")
    is_known = beat <= level.log_size or start <= beat < start + 12
    tower: Int? = if is_known { count_by_hand(hidden, beat) } else { none }
    bench = count_by_hand(rivals, beat)
    expect text_of(tab, ".reading") == "Tower: {spelled(tower)}. Bench: {spelled(bench)}."
    expect last_strikes() == strikes_for(tower, bench)
    expect text_of(tab, ".candles, .calls, .suspects") == left
  }
}
