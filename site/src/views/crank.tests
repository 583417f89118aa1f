import json
import random
import test_tabs { BoundingBox, BrowserTab, css, open_blank_tab }
import ../helpers {
  SilentSpeaker, build, call_midnight, listen, open_chapel, open_with, sounded, text_of,
}
import ../rules/bench { Rival }
import ../rules/level { Level }
import ../rules/puzzle { Puzzle }
import ../rules/stretch { last_beat }
import ../rules/wheel { Wheel }
import ../sound/speaker { Speaker }

with test_tabs, Speaker = SilentSpeaker {}

// Builds the chapel's true wheels, and latches each one as soon as it strikes.
pub fn crank_to_midnight(tab: BrowserTab) {
  build(tab, 1, 6, 5)
  build(tab, 2, 11, 8)
  build(tab, 3, 14, 5)
  for _ in 0..4 { tab.click("Crank +1") }
  tab.click("Latch wheel 1")
  tab.click("Latch wheel 3")
  for _ in 0..4 {
    expect tab.is_disabled("Latch wheel 2")
    tab.click("Crank +42")
  }

  tab.click("Latch wheel 2")
}

test "cranking and latching finds the first beat on which all the rivals strike" {
  tab = open_chapel()
  crank_to_midnight(tab)
  expect text_of(tab, ".position") == "Bench at beat 173" and sounded(:marimba)[0] == 3
  expect text_of(tab, ".crank-hint") == "This is the first beat on which all your wheels strike."
  expect tab.is_disabled("Crank back")

  tab.click("Crank +462")
  expect text_of(tab, ".position") == "Bench at beat 635"
  expect text_of(tab, ".crank-hint").contains("not for the first time")
  tab.click("Crank back")
  expect text_of(tab, ".position") == "Bench at beat 173"
}

test "changing or removing a latched wheel frees the crank, and so does rewinding" {
  tab = open_chapel()
  crank_to_midnight(tab)
  tab.click("Lap of wheel 3, one less")
  expect text_of(tab, ".forward") == "Crank +66"
  expect text_of(tab, ".crank-hint").contains("every 66 beats")
  tab.click("Remove wheel 1")
  expect text_of(tab, ".forward") == "Crank +11"
  tab.click("Rewind")
  expect text_of(tab, ".position, .forward") == "Bench at beat 1 | Crank +1"
}

test "Next strike, or its key, goes to each strike in turn, sounds it and latches nothing" {
  tab = open_with("chapel-1", [], [(6, 5), (11, 8), (14, 5)])
  by_key = each(true, false)
  tab.focus("Mute")
  for (beat, strikes) in [(5, 2), (8, 1)] {
    if by_key { tab.press("n") } else { tab.click("Next strike") }
    expect text_of(tab, ".position, .forward") == "Bench at beat {beat} | Crank +1"
    expect sounded(:marimba)[0] == strikes
  }
}

test "the lesson's wheels are cranked to midnight in three presses" {
  tab = open_with("lighthouse-1", [], [(71, 10), (76, 2), (90, 6)])
  for (beat, wheel) in [("2", 2), ("1,446", 3), ("158,766", 1)] {
    tab.click("Next strike")
    expect text_of(tab, ".position") == "Bench at beat {beat}"
    tab.click("Latch wheel {wheel}")
  }

  expect tab.value("Midnight is beat") == "158766" and tab.is_disabled("Next strike")
}

test "with no strike to go to, Next strike is disabled, and its key does nothing" {
  tab = open_with("chapel-1", [], [(6, 5), (10, 2)])
  for _ in 0..2 { tab.click("Next strike") }
  tab.click("Latch wheel 1")
  sounds = Speaker.play.calls.size
  tab.press("n")
  expect tab.is_disabled("Next strike") and text_of(tab, ".position") == "Bench at beat 5"
  expect Speaker.play.calls.size == sounds
}

test "wheels that can never meet are pointed out" {
  tab = open_chapel()
  build(tab, 1, 4, 1)
  build(tab, 2, 6, 2)
  expect text_of(tab, ".crank-hint").contains("never all strike together")
}

test "the crank warns of a bench that doesn't match the tower, or is short of a wheel" {
  tab = open_chapel()
  listen(tab, 76)
  build(tab, 1, 6, 5)
  expect text_of(tab, ".crank-hint").contains("don't match what you've heard")
  build(tab, 2, 11, 8)
  expect text_of(tab, ".crank-hint").contains("has more wheels than this")
  build(tab, 3, 14, 5)
  expect text_of(tab, ".crank-hint").contains("Crank until a wheel strikes")
}

const listen_further = "The tower has more wheels than this. Listen further to catch the rest."

const rest_are_silent = "The tower has more wheels than this. "
  + "If yours are right, the rest are silent on every beat you've heard."

test "the crank stops advising a listen once enough has been heard" {
  tab = open_with("chapel-8", [1], [(8, 2), (12, 10)])
  expect text_of(tab, ".suspects") == "32 sets of wheels fit what you've heard."
  expect text_of(tab, ".crank-hint") == listen_further
  listen(tab, 100)
  expect text_of(tab, ".suspects") == "Only one set of wheels fits. You've heard enough."
  expect text_of(tab, ".crank-hint") == rest_are_silent
  build(tab, 3, 14, 14)
  call_midnight(tab, 154)
  expect tab.count(css(".earned")) == 3
}

fn down_to_the_last_candle() -> BrowserTab {
  tab = open_with("gatehouse-4", [6, 7, 8], [(5, 3)])
  expect text_of(tab, ".candles") == "1 candle left"
  expect text_of(tab, ".crank-hint") == listen_further
  tab
}

test "the crank stops advising a listen once the candles are gone" {
  tab = down_to_the_last_candle()
  listen(tab, 9)
  expect text_of(tab, ".candles, .suspects")
    == "0 candles left | 4 sets of wheels fit what you've heard."
  expect text_of(tab, ".crank-hint") == rest_are_silent
}

test "the crank stops advising a listen once the game is over" {
  tab = down_to_the_last_candle()
  tab.click("Give up")
  tab.click("Show the wheels")
  expect text_of(tab, ".crank-hint") == rest_are_silent
}

// Only a wheel with a lap of more than twelve can keep silent for a whole stretch.
fn tower_with_a_slow_wheel(level: Level, edit rng: random.Rng) -> Puzzle {
  loop {
    puzzle = Puzzle { level, number: rng.between(1, 999_999) }
    if puzzle.deal().wheels.any(wheel => wheel.lap > 12) { return puzzle }
  }
}

// Tries a stretch that's far from any other.
fn would_hear_more(tab: BrowserTab) -> Bool {
  if not tab.is_visible("From beat") { return false }
  tab.type("From beat", "999,999")
  tab.is_enabled("Listen")
}

test "whatever the moves, the crank advises a listen just while one is allowed and still needed" {
  set_time_limit(300s)
  seed = each(0..12)
  var rng = random.new(seed)
  puzzle = tower_with_a_slow_wheel(Level.all[seed % 3], edit rng)
  tower = puzzle.deal()
  slow = tower.wheels.max_by(wheel => wheel.lap) else panic("a tower has wheels")
  others = tower.wheels.filter(wheel => wheel != slow)
  tab = open_with(puzzle.code(), [], others.map(wheel => (wheel.lap, wheel.first)))
  loop {
    could_help = would_hear_more(tab) and not text_of(tab, ".page").contains("You've heard enough")
    expect text_of(tab, ".crank-hint") == if could_help { listen_further } else { rest_are_silent }
    if not tab.is_visible("Give up") { break }

    // The bench goes on matching, since the wheel that it lacks is never heard.
    quiet_beat = slow.first + slow.lap * rng.between(5, 40) + 1
    if would_hear_more(tab) and rng.chance(0.75) {
      listen(tab, quiet_beat)
    } else {
      call_midnight(tab, if rng.chance(0.3) { tower.midnight } else { quiet_beat })
    }
  }
}

fn is_inside(inner: BoundingBox, outer: BoundingBox) -> Bool {
  outer.x <= inner.x
    and inner.x + inner.width <= outer.x + outer.width
    and outer.y <= inner.y
    and inner.y + inner.height <= outer.y + outer.height
}

fn expect_crank_to_fit(tab: BrowserTab) {
  expect not tab.overflows_horizontally(css("html, .panel, .crank, .crank :is(p, button)"))
  crank = tab.bounding_box(css(".crank"))
  for part in tab.bounding_boxes(css(".crank *")) { expect is_inside(part, crank) }
}

const phones = [320, 360, 390]

test "an observatory's latched wheels leave the crank in its box, on a phone" {
  set_time_limit(300s)
  tab = open_with("observatory-2", [], [(53, 28), (59, 38), (83, 34), (92, 3)])
  tab.focus("Mute")
  for _ in 0..4 {
    for key in ["n", "l"] { tab.press(key) }
  }

  expect text_of(tab, ".position b, .forward") == "19,172,619 | Crank +23,877,772"
  for width in phones {
    tab.resize(width, 800)
    expect_crank_to_fit(tab)
  }
}

test "so does the longest stride there is, as the beat passes a billion" {
  set_time_limit(300s)
  tab = open_with("cathedral-1", [], [(23, 1), (25, 1), (27, 1), (28, 1), (29, 1), (31, 1)])
  tab.press_in("Mute", "l")
  for beat in ["1", "390,795,301", "781,590,601", "1,172,385,901"] {
    expect text_of(tab, ".position b") == beat
    for width in phones {
      tab.resize(width, 800)
      expect_crank_to_fit(tab)
    }

    tab.click("Crank +390,795,300")
  }
}

// Nobody could crank to the far beats by hand, so this saves a bench that's already there. All its
// wheels are striking.
fn set_bench(tab: BrowserTab, level: Level, laps: [Int], latched: Int, beat: Size) {
  rivals = List.filled_by(laps.size, i => Rival {
    wheel: Wheel.through(beat, laps[i]),
    is_latched: i < latched,
  })

  bench = `{"axles":` + json.encode(rivals) + `,"beat":` + "{beat}}"
  visit = `{"puzzle":` + json.encode(Puzzle { level, number: 1 }) + `,"bench":` + bench + "}"
  tab.store(:local, "chime-tower-journal", `{"visits":[` + visit + "]}")
  expect text_of(tab, ".position b") == beat.with_commas()
}

// These are measured from the crank, since a click may scroll the page.
fn button_boxes(tab: BrowserTab) -> List<BoundingBox> {
  crank = tab.bounding_box(css(".crank"))
  buttons = tab.bounding_boxes(css(".crank button"))
  buttons.map(box => BoundingBox { ..box, x: box.x - crank.x, y: box.y - crank.y })
}

test "on any bench, beat and screen, the crank is in its box, and its buttons are in one place" {
  set_time_limit(300s)

  // No laps of these levels make longer strides.
  (level, laps) =
    each((Level.cathedral, [31, 29, 28, 27, 25, 23][..]), (Level.observatory, [99, 98, 97, 95][..]))
  has_touch = each(true, false)
  var rng = random.new(Int(level) * 2 + if has_touch { 1 } else { 0 })
  tab = open_blank_tab()
  if has_touch { tab.add_touch_screen() }
  tab.visit("/?tower={level.name}-1")
  for width in [320, rng.between(321, 359), 360, 390, rng.between(391, 859), 860, 1366] {
    tab.resize(width, 800)
    set_bench(tab, level, laps, 0, 1)
    places = button_boxes(tab)
    drawn = (rng.between(1, laps.size), rng.between(1, 10.pow(rng.between(3, 11))))
    for (latched, beat) in [drawn, (laps.size, last_beat)] {
      set_bench(tab, level, laps, latched, beat)
      expect_crank_to_fit(tab)
      expect button_boxes(tab) == places
    }
  }
}
