import random
import test_tabs { BoundingBox, BrowserTab, css, open_blank_tab, role }
import ../helpers {
  SilentSpeaker, build, call_midnight, give_up, last_notes, listen, open_chapel, open_puzzle,
  open_with, sounded, text_of,
}
import ../rules/by_hand { count_by_hand }
import ../rules/level { Level }
import ../rules/puzzle { Puzzle }
import ../rules/wheel { Wheel }
import ../sound/speaker { Speaker }
import ../sound/synth { Note, record }

with test_tabs, Speaker = SilentSpeaker {}

// Builds the chapel's true wheels, and latches each one as soon as it strikes.
pub fn crank_to_midnight(tab: BrowserTab) {
  build(tab, 1, 6, 5)
  build(tab, 2, 11, 8)
  build(tab, 3, 14, 5)
  for _ in 0..4 { tab.click("Crank +1") }
  tab.click("Latch wheel 1")
  tab.click("Latch wheel 3")
  for _ in 0..4 {
    expect tab.is_disabled("Latch wheel 2")
    tab.click("Crank +42")
  }

  tab.click("Latch wheel 2")
}

test "cranking and latching finds the first beat on which all the rivals strike" {
  tab = open_chapel()
  crank_to_midnight(tab)
  expect text_of(tab, ".position") == "Bench at beat 173" and sounded(:marimba)[0] == 3
  expect text_of(tab, ".crank-hint") == "This is the first beat on which all your wheels strike."
  expect tab.is_disabled("Crank back")

  tab.click("Crank +462")
  expect text_of(tab, ".position") == "Bench at beat 635"
  expect text_of(tab, ".crank-hint").contains("not for the first time")
  tab.click("Crank back")
  expect text_of(tab, ".position") == "Bench at beat 173"
}

test "changing or removing a latched wheel frees the crank, and so does rewinding" {
  tab = open_chapel()
  crank_to_midnight(tab)
  tab.click("Lap of wheel 3, one less")
  expect text_of(tab, ".forward") == "Crank +66"
  expect text_of(tab, ".crank-hint").contains("every 66 beats")
  tab.click("Remove wheel 1")
  expect text_of(tab, ".forward") == "Crank +11"
  tab.click("Rewind")
  expect text_of(tab, ".position, .forward") == "Bench at beat 1 | Crank +1"
}

test "Next strike, or its key, goes to each strike in turn, sounds it and latches nothing" {
  tab = open_with("chapel-1", [], [(6, 5), (11, 8), (14, 5)])
  by_key = each(true, false)
  tab.focus("Mute")
  for (beat, strikes) in [(5, 2), (8, 1)] {
    if by_key { tab.press("n") } else { tab.click("Next strike") }
    expect text_of(tab, ".position, .forward") == "Bench at beat {beat} | Crank +1"
    expect sounded(:marimba)[0] == strikes
  }
}

test "the lesson's wheels are cranked to midnight in three presses" {
  tab = open_with("lighthouse-1", [], [(71, 10), (76, 2), (90, 6)])
  for (beat, wheel) in [("2", 2), ("1,446", 3), ("158,766", 1)] {
    tab.click("Next strike")
    expect text_of(tab, ".position") == "Bench at beat {beat}"
    tab.click("Latch wheel {wheel}")
  }

  expect tab.value("Midnight is beat") == "158766" and tab.is_disabled("Next strike")
}

test "with no strike to go to, Next strike is disabled, and its key does nothing" {
  tab = open_with("chapel-1", [], [(6, 5), (10, 2)])
  for _ in 0..2 { tab.click("Next strike") }
  tab.click("Latch wheel 1")
  sounds = Speaker.play.calls.size
  tab.press("n")
  expect tab.is_disabled("Next strike") and text_of(tab, ".position") == "Bench at beat 5"
  expect Speaker.play.calls.size == sounds
}

// The advice under the crank.

test "the crank says that wheels never meet before it says that they're too few or don't match" {
  tab = open_with("chapel-1", [1][..each(0, 1)], [(4, 1), (6, 2)])
  expect text_of(tab, ".crank-hint").contains("never all strike together")
}

test "the crank warns of a bench that doesn't match the tower, or is short of a wheel" {
  tab = open_chapel()
  listen(tab, 76)
  build(tab, 1, 6, 5)
  expect text_of(tab, ".crank-hint").contains("don't match what you've heard")
  build(tab, 2, 11, 8)
  expect text_of(tab, ".crank-hint").contains("has more wheels than this")
  build(tab, 3, 14, 5)
  expect text_of(tab, ".crank-hint").contains("Crank until a wheel strikes")
}

const listen_further = "The tower has more wheels than this. Listen further to catch the rest."

const rest_are_silent = "The tower has more wheels than this. "
  + "If yours are right, the rest are silent on every beat you've heard."

test "the crank stops advising a listen once enough has been heard" {
  tab = open_with("chapel-8", [1], [(8, 2), (12, 10)])
  expect text_of(tab, ".suspects") == "32 sets of wheels fit what you've heard."
  expect text_of(tab, ".crank-hint") == listen_further
  listen(tab, 100)
  expect text_of(tab, ".suspects") == "Only one set of wheels fits. You've heard enough."
  expect text_of(tab, ".crank-hint") == rest_are_silent
  build(tab, 3, 14, 14)
  call_midnight(tab, 154)
  expect tab.count(css(".earned")) == 3
}

fn down_to_the_last_candle() -> BrowserTab {
  tab = open_with("gatehouse-4", [6, 7, 8], [(5, 3)])
  expect text_of(tab, ".candles") == "1 candle left"
  expect text_of(tab, ".crank-hint") == listen_further
  tab
}

test "the crank stops advising a listen once the candles are gone" {
  tab = down_to_the_last_candle()
  listen(tab, 9)
  expect text_of(tab, ".candles, .suspects")
    == "0 candles left | 4 sets of wheels fit what you've heard."
  expect text_of(tab, ".crank-hint") == rest_are_silent
}

test "the crank stops advising a listen once the game is over" {
  tab = down_to_the_last_candle()
  give_up(tab)
  expect text_of(tab, ".crank-hint") == rest_are_silent
}

// Only a wheel with a lap of more than twelve can keep silent for a whole stretch.
fn tower_with_a_slow_wheel(level: Level, edit rng: random.Rng) -> Puzzle {
  loop {
    puzzle = Puzzle { level, number: rng.between(1, 999_999) }
    if puzzle.deal().wheels.any(wheel => wheel.lap > 12) { return puzzle }
  }
}

// Tries a stretch that's far from any other.
fn would_hear_more(tab: BrowserTab) -> Bool {
  if not tab.is_visible("From beat") { return false }
  tab.type("From beat", "999,999")
  tab.is_enabled("Listen")
}

test "whatever the moves, the crank advises a listen just while one is allowed and still needed" {
  set_time_limit(300s)
  seed = each(0..12)
  var rng = random.new(seed)
  puzzle = tower_with_a_slow_wheel(Level.all[seed % 3], edit rng)
  tower = puzzle.deal()
  slow = tower.wheels.max_by(wheel => wheel.lap) else panic("a tower has wheels")
  others = tower.wheels.filter(wheel => wheel != slow)
  tab = open_puzzle(puzzle, [], others)
  loop {
    could_help = would_hear_more(tab) and not text_of(tab, ".page").contains("You've heard enough")
    expect text_of(tab, ".crank-hint") == if could_help { listen_further } else { rest_are_silent }
    if not tab.is_visible("Give up") { break }

    // The bench goes on matching, since the wheel that it lacks is never heard.
    quiet_beat = slow.first + slow.lap * rng.between(5, 40) + 1
    if would_hear_more(tab) and rng.chance(0.75) {
      listen(tab, quiet_beat)
    } else {
      call_midnight(tab, if rng.chance(0.3) { tower.midnight } else { quiet_beat })
    }
  }
}

// The crank's reading, which says and sounds what the tower and the bench do on its beat.

fn expect_reading(tab: BrowserTab, beat: Int, reading: Str) {
  expect text_of(tab, ".position, .reading") == "Bench at beat {beat.with_commas()} | {reading}"
}

// What last sounded, apart from the clock's tick, all of which has to start at once.
fn last_strikes() -> Text {
  expect last_notes().all(note => note.at == 0.0)
  strikes = last_notes().filter(note => note.instrument != :tick)
  strikes.map(note => describe_note(note)).join(", ")
}

fn describe_note(note: Note) -> Text {
  side = if note.pan < 0.5 { "left" } else if note.pan > 0.5 { "right" } else { "middle" }
  "{note.instrument.name} {(note.volume / 0.12).to_fixed(0)} {side}"
}

fn on_the_chapels_first_strike() -> BrowserTab {
  tab = open_with("chapel-1", [1], [(6, 5)])
  expect_reading(tab, 1, "Tower: silent. Bench: silent.")
  tab.click("Next strike")
  tab
}

test "Next strike shows and sounds a reading, and that costs nothing" {
  tab = on_the_chapels_first_strike()
  expect_reading(tab, 5, "Tower: 2 strikes. Bench: 1 strike.")
  expect last_strikes() == "bell 2 left, marimba 1 right"
  expect text_of(tab, ".candles, .calls") == "3 candles left | 3 calls left"
}

test "cranking forward or back shows and sounds a reading" {
  tab = on_the_chapels_first_strike()
  for _ in 0..3 { tab.press("c") }
  expect_reading(tab, 8, "Tower: 1 strike. Bench: silent.")
  expect last_strikes() == "bell 1 left"
  tab.click("Crank back")
  expect_reading(tab, 7, "Tower: silent. Bench: silent.")
  expect last_strikes() == ""
}

test "the reading keeps up with the wheels and survives a reload, without a sound" {
  tab = on_the_chapels_first_strike()
  for _ in 0..3 { tab.click("Crank +1") }
  sounds = Speaker.play.calls.size
  build(tab, 2, 11, 8)
  expect_reading(tab, 8, "Tower: 1 strike. Bench: 1 strike.")
  tab.reload()
  expect_reading(tab, 8, "Tower: 1 strike. Bench: 1 strike.")
  tab.type("First strike of wheel 1", "2")
  expect_reading(tab, 8, "Tower: 1 strike. Bench: 2 strikes.")
  tab.click("Remove wheel 2")
  expect_reading(tab, 8, "Tower: 1 strike. Bench: 1 strike.")
  expect Speaker.play.calls[sounds..].all(call => call.args.notes.is_empty())
}

test "Next strike steps through the keeper's log" {
  tab = open_with("lighthouse-1", [], [(40, 2)])
  tab.click("Next strike")
  expect_reading(tab, 2, "Tower: 1 strike. Bench: 1 strike.")
  expect last_strikes() == "bell 1 left, marimba 1 right"
  tab.click("Next strike")
  expect_reading(tab, 42, "Tower: silent. Bench: 1 strike.")
  expect last_strikes() == "marimba 1 right"
  tab.click("Rewind")
  expect_reading(tab, 1, "Tower: silent. Bench: silent.")
  expect last_strikes() == ""
  expect text_of(tab, ".candles, .suspects")
    == "4 candles left | 6 sets of wheels fit what you've heard."
}

fn on_the_chapels_midnight(heard: [Int]) -> BrowserTab {
  tab = open_with("chapel-1", heard, [(6, 5), (11, 8), (14, 5)])
  for button in ["Next strike", "Latch wheel 1", "Latch wheel 3", "Next strike"] {
    tab.click(button)
  }

  tab
}

test "cranking to a midnight that's been heard doesn't win until it's called" {
  tab = on_the_chapels_midnight([1, 168])
  expect_reading(tab, 173, "Tower: 3 strikes. Bench: 3 strikes.")
  expect last_strikes() == "bell 3 left, marimba 3 right"
  recording = record(last_notes())
  expect (recording.left + recording.right).all(sample => sample.abs() < 1.0)
  tab.click("Latch wheel 2")
  expect tab.value("Midnight is beat") == "173" and tab.count(css(".ending")) == 0
  expect text_of(tab, ".candles, .calls") == "2 candles left | 3 calls left"
  tab.click("Call midnight")
  expect text_of(tab, ".ending h3") == "Midnight, on beat 173!"
}

test "the crank doesn't confirm a midnight that hasn't been heard" {
  tab = on_the_chapels_midnight([1])
  expect_reading(tab, 173, "Tower: not heard yet. Bench: 3 strikes.")
  expect last_strikes() == "marimba 3 middle"
  tab.click("Latch wheel 2")
  expect tab.value("Midnight is beat") == "173"
}

test "the reading gives the tower once its beat is heard or wrongly called, or the game is over" {
  tab = open_with("lighthouse-1", [], [(76, 2)])
  for _ in 0..3 { tab.click("Next strike") }
  expect_reading(tab, 154, "Tower: not heard yet. Bench: 1 strike.")
  match each(0..4) {
    0 => listen(tab, 143)
    1 => call_midnight(tab, 154)
    2 => call_midnight(tab, 158_766)
    else => give_up(tab)
  }

  expect_reading(tab, 154, "Tower: 1 strike. Bench: 1 strike.")
  for button in ["Crank +1", "Crank back"] { tab.click(button) }
  expect last_strikes() == "bell 1 left, marimba 1 right"
}

test "a muted crank shows the same readings, and sounds nothing" {
  tab = open_chapel()
  tab.click("Mute")
  listen(tab, 1)
  build(tab, 1, 6, 5)
  expect_reading(tab, 1, "Tower: silent. Bench: silent.")
  tab.click("Next strike")
  expect_reading(tab, 5, "Tower: 2 strikes. Bench: 1 strike.")
  expect Speaker.play.calls.all(call => call.args.notes.is_empty())
}

test "a screen reader is given the beat and its reading together" {
  tab = on_the_chapels_first_strike()
  expect tab.texts(role(:status)).count(words => words.contains("Bench at beat")) == 1
  expect text_of(tab, "[role=status][aria-atomic=true] > p")
    == "Bench at beat 5 | Tower: 2 strikes. Bench: 1 strike."
}

table spelled(strikes: Int?) -> Text {
  none    => "not heard yet"
  some(0) => "silent"
  some(1) => "1 strike"
  some(n) => "{n} strikes"
}

fn strikes_for(tower: Int?, bench: Int) -> Text {
  var strikes = List<Text>()
  if tower is some(count) and count > 0 { strikes.push("bell {count} left") }
  if bench > 0 {
    strikes.push("marimba {bench} {if tower is none { "middle" } else { "right" }}")
  }

  strikes.join(", ")
}

test "at every level, each turn shows and sounds just what's known to be true, for free" {
  set_time_limit(300s)
  level = Level.all[each(0..7)]
  var rng = random.new(Int(level))
  puzzle = Puzzle { level, number: rng.between(2, 999_999) }
  hidden = puzzle.deal().wheels

  // One rival is the tower's, and the other needn't be. The stretch leaves a gap after any log.
  rivals = [hidden[0], Wheel { lap: level.shortest_lap, first: 2 }]
  start = level.log_size + 4
  tab = open_puzzle(puzzle, [start], rivals)
  left = text_of(tab, ".candles, .calls, .suspects")
  tab.focus("Mute")
  for turn in 0..60 {
    if turn % 20 == 19 {
      tab.click("Rewind")
    } else {
      tab.press(["c", "c", "x", "n"][rng.below(4)])
    }

    beat = text_of(tab, ".position b").replace(",", "").to_int() else panic("it isn't a beat")
    is_known = beat <= level.log_size or start <= beat < start + 12
    tower: Int? = if is_known { count_by_hand(hidden, beat) } else { none }
    bench = count_by_hand(rivals, beat)
    expect text_of(tab, ".reading") == "Tower: {spelled(tower)}. Bench: {spelled(bench)}."
    expect last_strikes() == strikes_for(tower, bench)
    expect text_of(tab, ".candles, .calls, .suspects") == left
  }
}
