import ./solver { solutions }

test "a puzzle's code reads back" (puzzle: Puzzle) {
  expect Puzzle.from_code(puzzle.code()) == puzzle
}

test "a damaged code names no puzzle" {
  expect Puzzle.from_code(
    each("", "abbey", "abbey-", "abbey-0", "abbey--1", "abbey-1000000", "barn-1")
  ) is none
}

test "a dealt tower has the wheels that its level promises" {
  level = each(Level.gatehouse, :chapel, :guildhall, :abbey, :cathedral)
  tower = Puzzle { level, number: each(1..=20) }.deal()
  expect tower.wheels.size == level.wheel_count
  expect tower.wheels.all(wheel => level.shortest_lap <= wheel.lap <= level.longest_lap)
}

test "a puzzle always deals the same tower, since saves and links depend on it" {
  midnights = Level.all.map(level => Int(Puzzle { level, number: 1 }.deal().midnight))
  expect midnights == [74, 173, 911, 47_370, 1_924_502]
}

test "listening from the start singles out a dealt tower within par" {
  level = each(Level.gatehouse, :chapel, :guildhall, :abbey, :cathedral)
  tower = Puzzle { level, number: each(1..=20) }.deal()
  stretches = [1, 13, 25, 37, 49].map(start => Stretch { start })
  clues = stretches[..level.par].flat_map(stretch => tower.hear(stretch))
  expect count_suspects(level, clues, 100) == 1
  expect solutions(level, clues) == [tower.wheels]
}

test "each of a gatehouse's wheels is heard twice in the first two stretches" {
  tower = Puzzle { level: :gatehouse, number: each(1..=20) }.deal()
  expect tower.wheels.all(wheel => wheel.first + wheel.lap <= 24)
}
