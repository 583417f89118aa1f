import random
import test_tabs { BrowserTab, css, wait }
import ../helpers {
  SilentSpeaker, build, call_midnight, cell, give_up, latch_all, listen, open_chapel,
  open_lighthouse, open_puzzle, open_with, rang_on, read_save, sounded, text_of,
}
import ../rules/by_hand { count_by_hand, sounds_in }
import ../rules/level { Level }
import ../rules/puzzle { Puzzle }
import ../rules/wheel { Wheel }
import ../sound/speaker { Speaker }

with test_tabs, Speaker = SilentSpeaker {}

// What the notebook says of a bench.

const same_lap = "Your wheels explain every bell, but two have the same lap. The tower's never do."

const never_meet =
  "Your wheels explain every bell, but they never all strike together. The tower's do."

const promise = "Your wheels explain every bell. The crank will find their midnight."

fn too_early(beat: Int) -> Text {
  "Your wheels explain every bell, but they all strike on beat {beat}. Midnight comes after beat 60."
}

test "wheels that never meet aren't promised a midnight, even when enough has been heard" {
  tab = open_with("guildhall-1", [1, 13], [(6, 5), (10, 1), (14, 1), (15, 10)])
  expect text_of(tab, ".suspects") == "Only one set of wheels fits. You've heard enough."
  expect text_of(tab, ".calipers") == never_meet
  for lap in [16, 18] {
    tab.type("Lap of wheel 4", "{lap}")
    expect text_of(tab, ".calipers") == never_meet
  }

  tab.type("Lap of wheel 4", "17")
  expect text_of(tab, ".calipers") == promise
  call_midnight(tab, 911)
  expect text_of(tab, ".earned") == "Found it | On the first call | Within 3 candles"
}

test "wheels that meet too early are pointed out wherever the crank stands" {
  tab = open_with("gatehouse-4", [1], [(5, 3), (8, 5)])
  warnings = "{too_early(13)} | These wheels all strike too early, so they can't be the tower's."
  expect text_of(tab, ".calipers, .crank-hint") == warnings
  latch_all(tab)
  for beat in [13, 53, 93] {
    expect text_of(tab, ".position") == "Bench at beat {beat}"
    expect text_of(tab, ".calipers, .crank-hint") == warnings
    expect tab.value("Midnight is beat") == ""
    tab.click("Crank +40")
  }
}

test "a bench that first meets on beat 60 is too early to be a tower's" {
  tab = open_with("gatehouse-5", [1], [(7, 4), (17, 9)])
  expect text_of(tab, ".calipers") == too_early(60)
}

test "a bench that first meets on beat 61 is encouraged, though the tower has other wheels" {
  tab = open_with("gatehouse-7", [1], [(7, 5), (17, 10)])
  expect text_of(tab, ".calipers") == promise
  expect text_of(tab, ".crank-hint").starts_with("Crank until a wheel strikes")
  latch_all(tab)
  expect tab.value("Midnight is beat") == "61"
}

test "a repeated lap is what the notebook names, though the wheels also never meet" {
  tab = open_with("chapel-1", [1], [(6, 5), (11, 8), (11, 5)])
  expect text_of(tab, ".calipers") == same_lap
  expect text_of(tab, ".crank-hint").contains("never all strike together")
}

test "two copies of a wheel are pointed out, whether the bench meets early or late" {
  twin = each((11, 8), (13, 6))
  tab = open_with("chapel-1", [13], [(6, 5), twin, twin])
  expect text_of(tab, ".calipers") == same_lap
  expect text_of(tab, ".crank-hint") == "These wheels repeat a lap, so they can't be the tower's."
}

test "a full bench with a strike too many isn't said to explain every bell" {
  tab = open_with("guildhall-1", [1, 13], [(6, 5), (10, 1), (14, 1), (14, 10)])
  expect text_of(tab, ".calipers") == "The bench is full. Remove a wheel to try another."
}

test "a bench that's short of a wheel may meet early" {
  tab = open_with("chapel-1", [76], [(6, 5), (11, 8)])
  expect not tab.screen().contains("too early")
  expect text_of(tab, ".calipers") == "Pick two beats to build a wheel that strikes on both."
  expect text_of(tab, ".crank-hint").starts_with("The tower has more wheels than this.")
}

// Two sets of wheels fit beats 1 to 12 and all strike on beat 774. These do so for the first time.
fn after_calling_774() -> BrowserTab {
  tab = open_with("chapel-3", [1], [(5, 4), (13, 7), (14, 4)])
  expect text_of(tab, ".calipers") == promise
  call_midnight(tab, 774)
  expect text_of(tab, ".miss") == "Every wheel struck on beat 774, but not for the first time."
  tab
}

test "wheels whose midnight has been called in vain aren't encouraged" {
  tab = after_calling_774()
  expect text_of(tab, ".calipers")
    == "Your wheels explain every bell, but they first meet on beat 774. The tower's met sooner."
  expect text_of(tab, ".crank-hint")
    == "You've called these wheels' midnight, so they can't be the tower's."
}

test "wheels whose midnight has been called in vain aren't counted as fitting" {
  expect text_of(after_calling_774(), ".suspects")
    == "Only one set of wheels fits. You've heard enough."
}

// The keeper's log.

const the_log = "2 | 6 | 10 | 78 | 81 | 96"

fn logged(tab: BrowserTab) -> Text { text_of(tab, ".log .beat-number") }

test "the log shows the beats on which the tower strikes, and says that the rest are silent" {
  tab = open_lighthouse()
  expect logged(tab) == the_log and text_of(tab, ".log .agreement") == "6 unexplained"
  for beat in [2, 6, 10, 78, 81, 96] {
    expect tab.name_of(cell(beat)) == "Beat {beat}: 1 strike, 1 unexplained"
  }

  expect text_of(tab, ".log .hint").ends_with("The rest are silent.")
}

test "a chapel has no log" {
  tab = open_chapel()
  expect tab.count(css(".log, .suspects")) == 0 and tab.value("From beat") == "1"
}

test "two beats of the log build a wheel, and the log gains the beats that only the bench strikes" {
  tab = open_lighthouse()
  for beat in [2, 78] { tab.click(cell(beat)) }
  expect tab.value("Lap of wheel 1") == "76" and tab.value("First strike of wheel 1") == "2"
  expect logged(tab) == the_log and text_of(tab, ".log .agreement") == "4 unexplained"
  tab.type("Lap of wheel 1", "40")
  expect logged(tab) == "2 | 6 | 10 | 42 | 78 | 81 | 82 | 96"
  expect text_of(tab, ".log .agreement") == "5 unexplained 2 extra"
  expect tab.name_of(cell(42)) == "Beat 42: 0 strikes, 1 extra on the bench"
}

test "a pick is dropped if its beat leaves the page, and otherwise kept" {
  tab = open_with("lighthouse-1", [110], [(40, 2)])
  beat = each(42, 78, 110)
  tab.click(cell(beat))
  tab.click("Remove wheel 1")
  expect text_of(tab, ".calipers").starts_with("From beat {beat},") == (beat != 42)
}

test "whatever the bench, the log has a mark for each strike, and no other beat" {
  seed = each(0..8)
  var rng = random.new(seed)
  level = if seed % 2 == 0 { Level.lighthouse } else { :observatory }
  puzzle = Puzzle { level, number: rng.between(2, 999_999) }
  hidden = puzzle.deal().wheels
  stray = Wheel { lap: rng.between(40, 99), first: rng.between(1, 40) }
  rivals = [hidden[0], stray, hidden[rng.below(2)]]
  tab = open_puzzle(puzzle, [], rivals)

  var shown = List<Text>()
  for beat in 1..=120 {
    tower = count_by_hand(hidden, beat)
    bench = count_by_hand(rivals, beat)
    if tower + bench == 0 { continue }
    shown.push("{beat}")
    marks = [".explained", ".unexplained", ".extra"].map(
      kind => Int(tab.count(css("[data-beat='{beat}'] {kind}")))
    )
    expect marks == [min(tower, bench), max(tower - bench, 0), max(bench - tower, 0)]
  }

  expect logged(tab) == shown.join(" | ")
}

// Replaying what's been heard, in the log or in a stretch.

test "the bench plays alone or against the tower, for free" {
  tab = open_chapel()
  listen(tab, 1)
  expect tab.is_disabled("Bench, beats 1–12")
  build(tab, 1, 4, 2)
  tab.click("Bench, beats 1–12")
  expect sounded(:marimba) == [0, 1, 0, 0, 0, 1, 0, 0, 0, 1, 0, 0] and sounded(:bell).sum() == 0
  tab.click("Both, beats 1–12")
  expect sounded(:marimba) == [0, 1, 0, 0, 0, 1, 0, 0, 0, 1, 0, 0]
  expect sounded(:bell) == [0, 0, 0, 0, 2, 0, 0, 1, 0, 0, 1, 0]
  expect text_of(tab, ".candles") == "3 candles left"
}

const log_start = "Replay from beat"

test "the log's Tower plays its first twelve beats, and so does T" {
  tab = open_lighthouse()
  if each(true, false) { tab.press("t") } else { tab.click("Tower, beats 1–12") }
  expect rang_on(:bell, 1) == [2, 6, 10]
  expect tab.is_disabled("Bench, beats 1–12") and tab.is_disabled("Both, beats 1–12")
}

test "listening in the log chooses its start, for Both and for B" {
  tab = open_lighthouse()
  build(tab, 1, 40, 2)
  listen(tab, 73)
  if each(true, false) { tab.press("b") } else { tab.click("Both, beats 73–84") }
  expect rang_on(:bell, 73) == [78, 81] and rang_on(:marimba, 73) == [82]
  expect text_of(tab, ".candles, .suspects")
    == "4 candles left | 6 sets of wheels fit what you've heard."
  expect tab.count(css(".stretch")) == 0
}

test "T plays the newest stretch once there is one, and the log still plays after the end" {
  tab = open_lighthouse()
  listen(tab, 163)
  tab.press("t")
  expect text_of(tab, ".sounding") == "163"
  give_up(tab)
  tab.type(log_start, "85")
  tab.click("Tower, beats 85–96")
  expect rang_on(:bell, 85) == [96]
  expect tab.count(css(".log option")) == 109
  tab.type(log_start, "109")
  expect tab.is_visible("Tower, beats 109–120") and text_of(tab, ".candles") == "3 candles left"
}

test "T works straight after a start is chosen, and the arrow keys still choose one" {
  set_time_limit(120s)
  tab = open_lighthouse()
  tab.type(log_start, "72")
  for key in ["down", "t"] { tab.press_in(log_start, key) }
  expect tab.value(log_start) == "73" and rang_on(:bell, 73) == [78, 81]
}

fn expect_playing(tab: BrowserTab, piece: Str, start: Int, tower: [Wheel], bench: [Wheel]) {
  silence = List.filled(12, 0)
  expect tab.name_of(css(".players [aria-pressed=true]")) == "{piece}, beats {start}–{start + 11}"
  expect sounded(:bell) == if piece == "Bench" { silence } else { sounds_in(tower, [start]) }
  expect sounded(:marimba) == if piece == "Tower" { silence } else { sounds_in(bench, [start]) }
}

// Tries each button of the twelve beats from each of `starts`, and then the keys, which should play
// the last of them, or nothing if there are none.
fn expect_replays(tab: BrowserTab, starts: [Int], tower: [Wheel], bench: [Wheel]) {
  saved = read_save(tab)
  expect tab.count(css("article")) == starts.size
  for start in starts {
    for piece in ["Tower", "Bench", "Both"] {
      tab.click("{piece}, beats {start}–{start + 11}")
      expect_playing(tab, piece, start, tower, bench)
    }
  }

  tab.focus("Mute")
  for (key, piece) in [("t", "Tower"), ("b", "Both")] {
    sounds = Speaker.play.calls.size
    tab.press(key)
    expect Speaker.play.calls.size == sounds + min(starts.size, 1)
    if starts.last() is some(newest) { expect_playing(tab, piece, newest, tower, bench) }
  }

  wait(7s)
  expect read_save(tab) == saved
}

type Step = choose | listen_to_the_log | burn_a_candle | reload | come_back | end

const games: List<List<Step>> = [
  [:choose, :listen_to_the_log, :come_back, :choose, :end, :choose, :reload],
  [:choose, :burn_a_candle, :listen_to_the_log, :burn_a_candle, :end, :choose, :come_back],
]

test "all that's been heard can be replayed, truly and for free, before the end and after it" {
  set_time_limit(300s)
  (level, game) = (each(Level.chapel, :lighthouse, :observatory), each(0, 1))
  var rng = random.new(Int(level) * 2 + game)
  puzzle = Puzzle { level, number: rng.between(2, 999_998) }
  tower = puzzle.deal().wheels
  bench = [tower[0], Wheel { lap: level.shortest_lap, first: 2 }]
  tab = open_puzzle(puzzle, [], bench)

  // The log's start comes first, if there's a log, and then the stretches as they were heard.
  var starts: List<Int> = if level.is_slow() { [1] } else { [] }
  expect_replays(tab, starts, tower, bench)
  for step in games[game] {
    match step {
      :choose | :listen_to_the_log => {
        if not level.is_slow() { continue }
        starts[0] = if rng.chance(0.3) { 109 } else { rng.between(2, 108) }
        sounds = Speaker.play.calls.size
        if step == :choose { tab.type(log_start, "{starts[0]}") } else { listen(tab, starts[0]) }
        expect (Speaker.play.calls.size == sounds) == (step == :choose)
      }
      :burn_a_candle => {
        // The first overlaps any log, and the second doesn't touch the first.
        start = if starts.has(110) { rng.between(122, 900) } else { 110 }
        listen(tab, start)
        starts.push(start)
      }
      :reload => tab.reload()
      :come_back => for way in ["Next", "Previous"] { tab.click("{way} {level.name}") }
      :end => give_up(tab)
    }

    if step is :reload | :come_back and level.is_slow() { starts[0] = 1 }
    expect_replays(tab, starts, tower, bench)
  }
}
