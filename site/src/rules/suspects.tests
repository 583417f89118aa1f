import random
import ./game { Game }
import ./puzzle { Puzzle }
import ./solver { solutions }
import ./stretch { Beat, Stretch }
import ./tower { meeting_on }
import ./wheel { strength, unison }

pub fn wheels_of(level: Level) -> List<Wheel> {
  var wheels = List<Wheel>()
  for lap in level.shortest_lap..=level.longest_lap {
    for first in 1..=lap { wheels.push(Wheel { lap, first }) }
  }

  wheels
}

// Tries every set of three wheels.
fn count_chapels_slowly(clues: [Clue]) -> Int {
  wheels = wheels_of(:chapel)
    .filter(wheel => clues.all(clue => clue.strength > 0 or not wheel.strikes(clue.beat)))
  var count = 0
  for i, a in wheels {
    for j, b in wheels[..i] {
      for c in wheels[..j] {
        fits = clues.all(clue => strength([a, b, c], clue.beat) == clue.strength)
        if fits and Tower.of([a, b, c]) is not none { count += 1 }
      }
    }
  }

  count
}

fn clues_from(wheels: [Wheel], starts: [u8]) -> List<Clue> {
  beats = starts.flat_map(start => Stretch { start: Int(start) + 1 }.beats())
  beats.map(beat => Clue { beat, strength: strength(wheels, beat) })
}

type Lap = Int where 3 <= it <= 14

test "both searches agree with trying every chapel" (laps: [Lap; 3], beat: u16, starts: [u8; 2]) {
  wheels = meeting_on(Int(beat) + 61, laps.map(lap => Int(lap)))
  clues = clues_from(wheels, starts[..each(1, 2)])
  count = count_chapels_slowly(clues)
  expect count_suspects(:chapel, clues, 1_000_000) == count
  expect solutions(:chapel, clues).size == count
}

// These are few enough to leave several sets, and enough for the plain solver to finish.
table stretches_to_hear(level: Level) -> Int {
  :gatehouse or :chapel or :guildhall => 1
  :abbey                              => 2
  :cathedral                          => 3
  :lighthouse or :observatory         => 1
}

// Some games also have a wrong call, and some a stretch that overlaps another.
fn drawn_clues(level: Level, edit rng: random.Rng) -> List<Clue> {
  tower = Puzzle { level, number: rng.between(1, 999_999) }.deal()
  farthest = if rng.chance(0.5) { 200 } else { 999_999_999_000 }
  var starts = List.filled_by(stretches_to_hear(level), _ => rng.between(1, farthest))
  if rng.chance(0.3) { starts.push(starts[0] + 2) }
  var clues =
    tower.hear_up_to(level.log_size) + starts.flat_map(start => tower.hear(Stretch { start }))
  if rng.chance(0.3) {
    beat = rng.between(61, farthest)
    clues.push(Clue { beat, strength: strength(tower.wheels, beat) })
  }

  clues
}

test "the search agrees with the plain solver at every level" {
  set_time_limit(300s)
  level = Level.all[each(0..7)]
  var rng = random.new(Int(level)), unsettled = 0
  for _ in 0..60 {
    clues = drawn_clues(level, edit rng)
    sets = solutions(level, clues)
    count = sets.size
    expect count >= 1
    found = find_suspects(level, clues, 1_000_000)
    expect Set.of(found.map(tower => tower.wheels.sorted_by(wheel => wheel.lap))) == Set.of(sets)
    for limit in [2, 100, 1_000_000] {
      expect count_suspects(level, clues, limit) == min(count, limit)
    }

    if count > 1 { unsettled += 1 }
  }

  // A search that always found just the true wheels mustn't pass.
  expect unsettled >= 30
}

fn game_after(level: Level, wheels: [Wheel], stretch: Stretch, call: Beat) -> Game {
  var game = Game(level, Tower.of(wheels) else panic("it's a tower"))
  _ = game.listen(stretch)
  _ = game.call(call)
  game
}

test "after a wrong call, a set fits just if the same moves would have had the same answers" {
  set_time_limit(300s)
  level = each(Level.chapel, :guildhall)
  var rng = random.new(Int(level)), would_have_won = 0
  for _ in 0..150 {
    tower = Puzzle { level, number: rng.between(1, 999_999) }.deal()
    stretch = Stretch { start: rng.between(1, 49) }
    cycle = unison(tower.wheels)?.lap else panic("a tower's wheels meet")
    call = tower.midnight + rng.between(1, 3) * if rng.chance(0.8) { cycle } else { 1 }
    game = game_after(level, tower.wheels, stretch, call)

    twins = solutions(level, tower.hear(stretch))
      .map(wheels => game_after(level, wheels, stretch, call))
      .filter(twin => twin.known_strength(call) == game.known_strength(call))
    expect count_suspects(level, game.clues(), 1_000_000) == twins.count(twin => not twin.is_won())
    would_have_won += twins.count(twin => twin.is_won())
  }

  // Only the verdict tells these from the tower.
  expect would_have_won >= 5
}

// If a chapel strikes only once in its first twelve beats, its silent laps are 13 and 14.
test "wheels that haven't been heard yet are counted too, if they make a lawful tower" {
  // The wheel that strikes on beat 2 may have a lap of 11 or 12.
  on_two = clues_from([Wheel { lap: 12, first: 2 }], [0])
  expect count_suspects(:chapel, on_two, 100) == 2 and count_chapels_slowly(on_two) == 2

  // Here all three would have to strike on beat 13, which is too early for midnight.
  on_one = clues_from([Wheel { lap: 12, first: 1 }], [0])
  expect count_suspects(:chapel, on_one, 100) == 0
}

test "counting stops at the limit" { expect count_suspects(:cathedral, [], 100) == 100 }
