// Deals the towers. A puzzle's level and number decide its wheels, so everyone gets the same ones.
import json { Json }
import random
import ./level { Level }
import ./stretch { Stretch, stretch_size }
import ./suspects { count_suspects }
import ./tower { Tower }
import ./wheel { Wheel }

pub type PuzzleNumber = Int where 1 <= it <= 999_999

pub data Puzzle { level: Level, number: PuzzleNumber }
pub Puzzle is Json

// The puzzle's name in an address, such as "abbey-7".
pub fn Puzzle.code(self) -> Text { "{@level.name}-{@number}" }

pub fn Puzzle.from_code(code: Str) -> Puzzle? {
  (name, some(digits)) = code.cut('-') else return none
  Puzzle { level: try Level.from_name(name), number: try PuzzleNumber.of(try digits.to_int()) }
}

pub proof fn a_link_names_its_puzzle(puzzle: Puzzle) {
  claim Puzzle.from_code(puzzle.code()) == puzzle
}

// Saved games and shared links name only the puzzle, so changing what this deals would spoil them.
pub fn Puzzle.deal(self) -> Tower {
  claim suit(@level, result.wheels)

  var rng = random.stream(@number, Int(@level))
  loop {
    tower = Tower.of(random_wheels(@level, edit rng)) else continue
    if is_lively(@level, tower) and is_gentle_enough(@level, tower) and is_fair(@level, tower) {
      return tower
    }
  }
}

// What the page tells the player of a level's wheels.
spec fn suit(level: Level, wheels: [Wheel]) -> Bool {
  wheels.size == level.wheel_count
    and every wheel in wheels { level.shortest_lap <= wheel.lap <= level.longest_lap }
}

// The wheels are all set to strike on one far-off beat, so they're sure to meet.
fn random_wheels(level: Level, edit rng: random.Rng) -> List<Wheel> {
  laps = List.filled_by(level.longest_lap - level.shortest_lap + 1, i => level.shortest_lap + i)
  meeting = rng.between(1, 1_000_000_000_000)
  rng.sample(laps, level.wheel_count).sorted().map(lap => Wheel.through(meeting, lap))
}

// A small wheel should come round twice in the opening stretch, to give the player a foothold, and
// a grander tower should have a more distant midnight.
fn is_lively(level: Level, tower: Tower) -> Bool {
  tower.wheels.any(wheel => wheel.lap <= 8 and wheel.first + wheel.lap <= stretch_size)
    and tower.midnight >= earliest_midnight(level)
}

table earliest_midnight(level: Level) -> Int {
  :gatehouse => 70
  :chapel    => 120
  :guildhall => 600
  :abbey     => 6_000
  :cathedral => 120_000
}

// A beginner should hear each wheel twice within par. Later, a lap may have to be found by
// elimination.
fn is_gentle_enough(level: Level, tower: Tower) -> Bool {
  level != :gatehouse
    or tower.wheels.all(wheel => wheel.first + wheel.lap <= level.par * stretch_size)
}

// A tower is fair if someone who listens from the start can rule out every other within par.
fn is_fair(level: Level, tower: Tower) -> Bool {
  opening = List.filled_by(level.par, i => Stretch { start: 1 + i * stretch_size })
  count_suspects(level, opening.flat_map(stretch => tower.hear(stretch)), 2) == 1
}
