import random
import test_tabs { css, open_tab, wait }
import ../helpers {
  SilentSpeaker, call_midnight, give_up, last_notes, listen, open_chapel, open_lighthouse,
  open_with, sounded, text_of,
}
import ../rules/by_hand { count_by_hand, sounds_in }
import ../rules/puzzle { Puzzle }
import ../rules/solver { solutions }
import ../sound/speaker { Speaker }

with test_tabs, Speaker = SilentSpeaker {}

// Two of the six sets strike on 146, and differ first on 156. So no earlier stretch would do.
const lesson_learned =
  "Listening to beats 145–156 would have told apart all 6 sets of wheels that fit the log."

test "however a slow tower ends, and not before, the page says where to have listened" {
  tab = open_lighthouse()
  way = each("gave up", "won", "lost")
  if way == "won" {
    for start in [121, 133, 145] { listen(tab, start) }
  } else if way == "lost" {
    for beat in [146, 500] { call_midnight(tab, beat) }
  }

  expect not tab.screen().contains("told apart")
  if way == "gave up" {
    give_up(tab)
  } else {
    call_midnight(tab, if way == "won" { 158_766 } else { 501 })
  }

  expect text_of(tab, ".hindsight") == lesson_learned
  tab.reload()
  expect text_of(tab, ".hindsight") == lesson_learned
}

test "the stretches that the ending names do tell apart every set that fits the log" {
  set_time_limit(120s)
  puzzle = Puzzle { level: each(Level.lighthouse, :observatory), number: each(1, 2, 3, 4, 999_999) }
  tab = open_tab("/?tower={puzzle.code()}")
  give_up(tab)
  said = text_of(tab, ".hindsight")
  spans = said.split(' ').list().filter(word => word.contains("–"))
  starts = spans.filter_map(span => span.cut_text("–").0.to_int())
  expect 1 <= starts.size <= 2

  sets = solutions(puzzle.level, puzzle.deal().hear_up_to(120))
  expect Set.of(sets.map(wheels => sounds_in(wheels, starts))).size == sets.size
  expect said.contains(" all {sets.size} sets ")
}

test "a tower with no log ends without saying where to have listened" {
  tab = open_chapel()
  give_up(tab)
  expect tab.count(css(".ending")) == 1 and tab.count(css(".hindsight")) == 0
}

test "three wrong calls end the game, and what was heard can still be replayed" {
  tab = open_chapel()
  listen(tab, 1)
  for beat in [100, 101, 102] { call_midnight(tab, beat) }
  expect text_of(tab, ".ending h3") == "Midnight came on beat 173."
  expect tab.count(css(".earned, form")) == 0
  tab.click("Tower, beats 1–12")
  expect sounded(:bell)[4] == 2
}

test "a win rings a peal, and a loss tolls once" {
  (last_call, bells) = each((173, 9), (102, 1))
  tab = open_chapel()
  for beat in [100, 101, last_call] { call_midnight(tab, beat) }
  if last_call != 173 { wait(1200ms) }
  expect last_notes().count(note => note.instrument == :great_bell) == bells
}

// The ending's chimes in Chapel No. 1, which are beats 162 to 173.
const up_to_midnight: List<Int> = [1, 0, 0, 0, 0, 1, 0, 0, 0, 0, 0, 3]

test "the third wrong call is sounded, about a second before the ending's chimes" {
  tab = open_chapel()
  for beat in [100, 101, 635] { call_midnight(tab, beat) }
  expect text_of(tab, ".ending h3") == "Midnight came on beat 173."
  wait(800ms)
  expect sounded(:bell) == [3, 0, 0, 0, 0, 0, 0, 0, 0, 0, 0, 0]
  wait(400ms)
  expect sounded(:bell) == up_to_midnight

  // Hear midnight leaves the call out.
  wait(10s)
  sounds = Speaker.play.calls.size
  tab.click("Hear midnight")
  expect Speaker.play.calls.size == sounds + 1 and sounded(:bell) == up_to_midnight
}

test "the chimes that wait for the third call don't break in on what the player does next" {
  tab = open_with("chapel-1", [1], [(6, 5)])
  for beat in [100, 101, 635] { call_midnight(tab, beat) }
  tab.click(each("Hear midnight", "Tower, beats 1–12", "Next strike", "Next chapel", "Mute"))
  sounds = Speaker.play.calls.size
  wait(2s)
  expect Speaker.play.calls.size == sounds
}

test "the ending lists the wrong calls, and a reload keeps them without a sound" {
  tab = open_chapel()
  for beat in [100, 101, 635] { call_midnight(tab, beat) }
  sounds = Speaker.play.calls.size
  for _ in 0..2 {
    expect tab.texts(css(".ending .miss")) == [
      "On beat 100, 0 of the 3 wheels struck.",
      "On beat 101, 1 of the 3 wheels struck.",
      "Every wheel struck on beat 635, but not for the first time.",
    ]
    tab.reload()
  }

  wait(2s)
  expect Speaker.play.calls[sounds..].all(call => call.args.notes.is_empty())
}

test "a win lists only the wrong calls that were paid for" {
  tab = open_chapel()
  for beat in [50, 89, 173] { call_midnight(tab, beat) }
  expect text_of(tab, ".ending .miss") == "On beat 89, 2 of the 3 wheels struck."
  expect tab.count(css(".earned")) == 2
}

test "a win on the first call lists no wrong calls" {
  tab = open_chapel()
  call_midnight(tab, 173)
  expect tab.count(css(".ending")) == 1 and tab.count(css(".misses, .miss")) == 0
}

// These wrong calls get earlier and earlier, so that none is spared and sorting them would show.
// Some are later meetings of all the wheels.
fn drawn_misses(tower: Tower, count: Size, edit rng: random.Rng) -> List<Int> {
  var cycle = 100
  for wheel in tower.wheels { cycle *= wheel.lap }
  List.filled_by(count, i => {
    meeting = tower.midnight + (count - i) * cycle
    if rng.chance(0.4) { meeting } else { meeting - rng.between(1, 40) }
  })
}

test "however a game goes, each wrong call that's paid for is sounded, and stays explained" {
  set_time_limit(300s)
  (misses, way) = each((3, "lost"), (2, "won"), (2, "gave up"), (1, "won"), (0, "gave up"))
  level = each(Level.gatehouse, :guildhall, :observatory)
  var rng = random.new(Int(level) * 100 + misses * 10 + way.size)
  puzzle = Puzzle { level, number: rng.between(2, 999_999) }
  tower = puzzle.deal()
  tab = open_tab("/?tower={puzzle.code()}")

  var said = List<Text>()
  for beat in drawn_misses(tower, misses, edit rng) {
    call_midnight(tab, rng.between(1, 60))
    sounds = Speaker.play.calls.size
    call_midnight(tab, beat)
    wait(800ms)
    strikes = count_by_hand(tower.wheels, beat)
    expect Speaker.play.calls[sounds..].count(call => not call.args.notes.is_empty()) == 1
    expect sounded(:bell) == [strikes, 0, 0, 0, 0, 0, 0, 0, 0, 0, 0, 0]
    said.push(
      if strikes == level.wheel_count {
        "Every wheel struck on beat {beat.with_commas()}, but not for the first time."
      } else {
        "On beat {beat.with_commas()}, {strikes} of the {level.wheel_count} wheels struck."
      }
    )
    expect tab.texts(css(".miss")) == said
  }

  if way == "won" { call_midnight(tab, tower.midnight) }
  if way == "gave up" { give_up(tab) }
  if way == "lost" { wait(400ms) }
  expect sounded(:bell)[11] == level.wheel_count
  for _ in 0..2 {
    expect tab.count(css(".ending")) == 1 and tab.texts(css(".ending .miss")) == said
    tab.reload()
  }
}

test "Another gatehouse may have the very wheels that were just shown" {
  tab = open_tab("/?tower=gatehouse-43")
  give_up(tab)
  expect text_of(tab, ".revealed span") == "Every 8 | from beat 4 | Every 17 | from beat 6"
  tab.click("Another gatehouse")
  call_midnight(tab, 108)
  expect text_of(tab, "h2") == "Gatehouse No. 44" and tab.count(css(".earned")) == 3
}
