// Replaying what's been heard, in the keeper's log or in a stretch.
import random
import test_tabs { BrowserTab, css, wait }
import ./helpers {
  SilentSpeaker, build, give_up, listen, open_lighthouse, open_with, rang_on, sounded, text_of,
}
import ./rules/level { Level }
import ./rules/puzzle { Puzzle }
import ./rules/wheel { Wheel }
import ./sound/speaker { Speaker }
import ./sound/synth { Instrument }

with test_tabs, Speaker = SilentSpeaker {}

const log_start = "Replay from beat"

test "the log's Tower plays its first twelve beats, and so does T" {
  tab = open_lighthouse()
  if each(true, false) { tab.press("t") } else { tab.click("Tower, beats 1–12") }
  expect rang_on(:bell, 1) == [2, 6, 10]
  expect tab.is_disabled("Bench, beats 1–12") and tab.is_disabled("Both, beats 1–12")
}

test "listening in the log chooses its start, for Both and for B" {
  tab = open_lighthouse()
  build(tab, 1, 40, 2)
  listen(tab, 73)
  if each(true, false) { tab.press("b") } else { tab.click("Both, beats 73–84") }
  expect rang_on(:bell, 73) == [78, 81] and rang_on(:marimba, 73) == [82]
  expect text_of(tab, ".candles, .suspects")
    == "4 candles left | 6 sets of wheels fit what you've heard."
  expect tab.count(css(".stretch")) == 0
}

test "T plays the newest stretch once there is one, and the log still plays after the end" {
  tab = open_lighthouse()
  listen(tab, 163)
  tab.press("t")
  expect text_of(tab, ".sounding") == "163"
  give_up(tab)
  tab.type(log_start, "85")
  tab.click("Tower, beats 85–96")
  expect rang_on(:bell, 85) == [96]
  expect tab.count(css(".log option")) == 109
  tab.type(log_start, "109")
  expect tab.is_visible("Tower, beats 109–120") and text_of(tab, ".candles") == "3 candles left"
}

test "T works straight after a start is chosen, and the arrow keys still choose one" {
  set_time_limit(120s)
  tab = open_lighthouse()
  tab.type(log_start, "72")
  for key in ["down", "t"] { tab.press_in(log_start, key) }
  expect tab.value(log_start) == "73" and rang_on(:bell, 73) == [78, 81]
}

fn strengths_by_hand(wheels: [Wheel], start: Int) -> List<Int> {
  List.filled_by(12, i => wheels.count(wheel => (start + i) % wheel.lap == wheel.first % wheel.lap))
}

fn expect_playing(tab: BrowserTab, piece: Str, start: Int, tower: [Wheel], bench: [Wheel]) {
  silence = List.filled(12, 0)
  expect tab.name_of(css(".players [aria-pressed=true]")) == "{piece}, beats {start}–{start + 11}"
  expect sounded(:bell) == if piece == "Bench" { silence } else { strengths_by_hand(tower, start) }
  expect sounded(:marimba)
    == if piece == "Tower" { silence } else { strengths_by_hand(bench, start) }
}

// Tries each button of the twelve beats from each of `starts`, and then the keys, which should play
// the last of them, or nothing if there are none.
fn expect_replays(tab: BrowserTab, starts: [Int], tower: [Wheel], bench: [Wheel]) {
  saved = tab.stored(:local, "chime-tower-journal")
  expect tab.count(css("article")) == starts.size
  for start in starts {
    for piece in ["Tower", "Bench", "Both"] {
      tab.click("{piece}, beats {start}–{start + 11}")
      expect_playing(tab, piece, start, tower, bench)
    }
  }

  tab.focus("Mute")
  for (key, piece) in [("t", "Tower"), ("b", "Both")] {
    sounds = Speaker.play.calls.size
    tab.press(key)
    expect Speaker.play.calls.size == sounds + min(starts.size, 1)
    if starts.last() is some(newest) { expect_playing(tab, piece, newest, tower, bench) }
  }

  wait(7s)
  expect tab.stored(:local, "chime-tower-journal") == saved
}

type Step = choose | listen_to_the_log | burn_a_candle | reload | come_back | end

const games: List<List<Step>> = [
  [:choose, :listen_to_the_log, :come_back, :choose, :end, :choose, :reload],
  [:choose, :burn_a_candle, :listen_to_the_log, :burn_a_candle, :end, :choose, :come_back],
]

test "all that's been heard can be replayed, truly and for free, before the end and after it" {
  set_time_limit(300s)
  (level, game) = (each(Level.chapel, :lighthouse, :observatory), each(0, 1))
  var rng = random.new(Int(level) * 2 + game)
  puzzle = Puzzle { level, number: rng.between(2, 999_998) }
  tower = puzzle.deal().wheels
  bench = [tower[0], Wheel { lap: level.shortest_lap, first: 2 }]
  tab = open_with(puzzle.code(), [], bench.map(wheel => (wheel.lap, wheel.first)))

  // The log's start comes first, if there's a log, and then the stretches as they were heard.
  var starts: List<Int> = if level.is_slow() { [1] } else { [] }
  expect_replays(tab, starts, tower, bench)
  for step in games[game] {
    match step {
      :choose | :listen_to_the_log => {
        if not level.is_slow() { continue }
        starts[0] = if rng.chance(0.3) { 109 } else { rng.between(2, 108) }
        sounds = Speaker.play.calls.size
        if step == :choose { tab.type(log_start, "{starts[0]}") } else { listen(tab, starts[0]) }
        expect (Speaker.play.calls.size == sounds) == (step == :choose)
      }
      :burn_a_candle => {
        // The first overlaps any log, and the second doesn't touch the first.
        start = if starts.has(110) { rng.between(122, 900) } else { 110 }
        listen(tab, start)
        starts.push(start)
      }
      :reload => tab.reload()
      :come_back => for way in ["Next", "Previous"] { tab.click("{way} {level.name}") }
      :end => give_up(tab)
    }

    if step is :reload | :come_back and level.is_slow() { starts[0] = 1 }
    expect_replays(tab, starts, tower, bench)
  }
}
