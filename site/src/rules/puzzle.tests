import codec
import sha256
import test_tabs { css, open_tab }
import ../helpers { SilentSpeaker, give_up }
import ../sound/speaker { Speaker }
import ./by_hand { sounds_in }
import ./solver { solutions }
import ./suspects { find_suspects }
import ./telling { stretches_after, telling_stretches }

test "a puzzle's code reads back" (puzzle: Puzzle) {
  expect Puzzle.from_code(puzzle.code()) == puzzle
}

test "a damaged code names no puzzle" {
  expect Puzzle.from_code(
    each("", "abbey", "abbey-", "abbey-0", "abbey--1", "abbey-1000000", "barn-1")
  ) is none
}

test "a dealt tower has the wheels that its level promises" {
  level = each(Level.gatehouse, :chapel, :guildhall, :abbey, :cathedral)
  tower = Puzzle { level, number: each(1..=20) }.deal()
  expect tower.wheels.size == level.wheel_count
  expect tower.wheels.all(wheel => level.shortest_lap <= wheel.lap <= level.longest_lap)
}

// Each wheel is written as its lap and its first strike.
fn spell(tower: Tower) -> Text {
  tower.wheels.map(wheel => "{wheel.lap}/{wheel.first}").join(" ")
}

// Players have these towers. If one of the next four tests fails, mend the dealing and not the
// test.
const dealt: List<(Text, Text)> = [
  ("gatehouse-1", "8/2 13/9"),
  ("gatehouse-7", "7/5 13/10"),
  ("gatehouse-999999", "8/4 13/11"),
  ("chapel-1", "6/5 11/8 14/5"),
  ("chapel-7", "4/2 10/8 13/3"),
  ("chapel-999999", "6/5 8/7 14/3"),
  ("guildhall-1", "6/5 10/1 14/1 17/10"),
  ("guildhall-7", "4/1 14/11 15/5 16/13"),
  ("guildhall-999999", "3/3 7/6 8/1 15/15"),
  ("abbey-1", "4/2 5/5 13/11 17/8 22/4"),
  ("abbey-7", "3/2 17/3 19/13 20/17 22/13"),
  ("abbey-999999", "3/3 5/2 11/7 13/11 19/8"),
  ("cathedral-1", "5/2 16/6 26/8 28/6 29/4 31/22"),
  ("cathedral-7", "7/1 8/4 18/10 23/5 25/5 26/26"),
  ("cathedral-999999", "5/5 8/3 14/3 17/10 19/11 29/17"),
  ("lighthouse-1", "71/10 76/2 90/6"),
  ("lighthouse-7", "54/12 76/34 89/71"),
  ("lighthouse-999999", "46/40 47/11 79/79"),
  ("observatory-1", "46/41 48/19 93/82 95/5"),
  ("observatory-7", "45/4 68/43 72/31 92/91"),
  ("observatory-999999", "54/48 55/41 60/36 77/74"),
]

test "a link always has the same wheels" {
  (code, wheels) = dealt[each(0..dealt.size)]
  expect Puzzle.from_code(code).map(puzzle => spell(puzzle.deal())) == wheels
}

// The other tests run as native code, but the page deals in JavaScript.
test "the page deals a link's wheels just as native code does"
    with test_tabs, Speaker = SilentSpeaker {} {
  (code, wheels) = dealt[each(0..dealt.size)]
  tab = open_tab("/?tower={code}")
  give_up(tab)
  shown = tab.texts(css(".revealed span")).join(" ")
  expect shown.replace("Every ", "").replace(" from beat ", "/") == wheels
}

// This covers every wheel of a level's first `count` towers, and of nearly as many more from all
// over its range.
fn fingerprint(level: Level, count: Size = 1000) -> Text {
  gap = 1_000_000 / count
  numbers = List.filled_by(count, i => 1 + i) + List.filled_by(count - 1, i => gap * (i + 2) - 1)
  towers = numbers.map(number => spell(Puzzle { level, number }.deal()))
  codec.hex(sha256.sha256(towers.join("\n"))[..8])
}

test "ten thousand towers stay as they were dealt" {
  set_time_limit(300s)
  (level, expected) = each(
    (Level.gatehouse, "63fddc321238b2e8"),
    (Level.chapel, "fd9e9916f64e1065"),
    (Level.guildhall, "a5279b90d0845cfb"),
    (Level.abbey, "af2c6530bad0799b"),
    (Level.cathedral, "3e4e59b571827d27"),
  )
  expect fingerprint(level) == expected
}

test "four hundred slow towers stay as they were dealt" {
  set_time_limit(300s)
  (level, expected) =
    each((Level.lighthouse, "64229f3873b4bae7"), (Level.observatory, "3744ef64d8f89d39"))
  expect fingerprint(level, count: 100) == expected
}

test "listening from the start singles out a dealt tower within par" {
  level = each(Level.gatehouse, :chapel, :guildhall, :abbey, :cathedral)
  tower = Puzzle { level, number: each(1..=20) }.deal()
  stretches = [1, 13, 25, 37, 49].map(start => Stretch { start })
  clues = stretches[..level.par].flat_map(stretch => tower.hear(stretch))
  expect count_suspects(level, clues, 100) == 1
  expect solutions(level, clues) == [tower.wheels]
}

test "each of a gatehouse's wheels is heard twice in the first two stretches" {
  tower = Puzzle { level: :gatehouse, number: each(1..=20) }.deal()
  expect tower.wheels.all(wheel => wheel.first + wheel.lap <= 24)
}

// The sets come from the plain solver, and so does what each would sound like.
test "a slow tower keeps the four rules of what's dealt" {
  set_time_limit(300s)
  level = each(Level.lighthouse, :observatory)
  for number in List.filled_by(40, i => 1 + i) + [999_999] {
    tower = Puzzle { level, number }.deal()
    expect tower.wheels.size == if level == :lighthouse { 3 } else { 4 }
    expect tower.wheels.all(wheel => 40 <= wheel.lap <= 99)

    log = tower.hear_up_to(120)
    sets = solutions(level, log)
    expect 6 <= sets.size <= 30 and sets.has(tower.wheels)
    expect count_suspects(level, log, 100) == sets.size

    heard = sounds_in(tower.wheels, [121, 133])
    expect sets.count(wheels => sounds_in(wheels, [121, 133]) == heard) > 1

    telling = telling_stretches(find_suspects(level, log, 100), stretches_after(120)) else []
    starts = telling.map(stretch => Int(stretch.start))
    expect starts.size <= 2
    expect Set.of(sets.map(wheels => sounds_in(wheels, starts))).size == sets.size
    expect tower.midnight > 10_000
  }
}
