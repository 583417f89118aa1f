// Deals the towers. A puzzle's level and number decide its wheels, so everyone gets the same ones.
import json { Json }
import random
import ./hindsight { Hindsight, shortlist, where_to_listen }
import ./level { Level }
import ./stretch { Stretch, stretch_size }
import ./suspects { count_suspects }
import ./tower { Clue, Tower }
import ./wheel { Wheel }

pub type PuzzleNumber = Int where 1 <= it <= 999_999

pub data Puzzle { level: Level, number: PuzzleNumber }
pub Puzzle is Json

pub fn Puzzle.title(self) -> Text { "{@level.title} No. {@number}" }

// The puzzle's name in an address, such as "abbey-7".
pub fn Puzzle.code(self) -> Text { "{@level.name}-{@number}" }

pub fn Puzzle.from_code(code: Str) -> Puzzle? {
  (name, some(digits)) = code.cut('-') else return none
  level = try Level.from_name(name.lower_ascii())
  Puzzle { level, number: try PuzzleNumber.of(try digits.to_int()) }
}

pub proof fn a_link_names_its_puzzle(puzzle: Puzzle) {
  claim Puzzle.from_code(puzzle.code()) == puzzle
}

pub proof fn capitals_make_no_difference(puzzle: Puzzle, name: Str) {
  require name.lower_ascii() == puzzle.level.name
  claim Puzzle.from_code("{name}-{puzzle.number}") == puzzle
}

// Saved games and shared links name only the puzzle, so changing what this deals would spoil them.
pub fn Puzzle.deal(self) -> Tower {
  claim suit(@level, result.wheels)
  claim if @level is :lighthouse | :observatory { result.midnight > 10_000 }

  if @level == :lighthouse and @number == 1 {
    return Tower.of(lesson) else panic("the lesson keeps the rules")
  }

  var rng = random.stream(@number, Int(@level))
  loop {
    tower = Tower.of(random_wheels(@level, edit rng)) else continue
    if tower.midnight < earliest_midnight(@level) { continue }
    is_good = if @level.is_slow() {
      rewards_aiming(@level, tower)
    } else {
      is_lively(tower) and is_gentle_enough(@level, tower) and is_fair(@level, tower)
    }

    if is_good { return tower }
  }
}

const lesson = [
  Wheel { lap: 71, first: 10 },
  Wheel { lap: 76, first: 2 },
  Wheel { lap: 90, first: 6 },
]

// What the page tells the player of a level's wheels.
spec fn suit(level: Level, wheels: [Wheel]) -> Bool {
  wheels.size == level.wheel_count
    and every wheel in wheels { level.shortest_lap <= wheel.lap <= level.longest_lap }
}

// The wheels are all set to strike on one far-off beat, so they're sure to meet.
fn random_wheels(level: Level, edit rng: random.Rng) -> List<Wheel> {
  laps = List.filled_by(level.longest_lap - level.shortest_lap + 1, i => level.shortest_lap + i)
  meeting = rng.between(1, 1_000_000_000_000)
  rng.sample(laps, level.wheel_count).sorted().map(lap => Wheel.through(meeting, lap))
}

// A small wheel should come round twice in the opening stretch, to give the player a foothold.
fn is_lively(tower: Tower) -> Bool {
  tower.wheels.any(wheel => wheel.lap <= 8 and wheel.first + wheel.lap <= stretch_size)
}

// A grander tower should have a more distant midnight.
table earliest_midnight(level: Level) -> Int {
  :gatehouse                  => 70
  :chapel                     => 120
  :guildhall                  => 600
  :abbey                      => 6_000
  :cathedral                  => 120_000
  :lighthouse or :observatory => 10_001
}

// A beginner should hear each wheel twice within par. Later, a lap may have to be found by
// elimination.
fn is_gentle_enough(level: Level, tower: Tower) -> Bool {
  level != :gatehouse
    or tower.wheels.all(wheel => wheel.first + wheel.lap <= level.par * stretch_size)
}

// A tower is fair if someone who listens from the start can rule out every other within par.
fn is_fair(level: Level, tower: Tower) -> Bool {
  count_suspects(level, straight_on(level, tower), 2) == 1
}

// What's heard within par by someone who never jumps.
fn straight_on(level: Level, tower: Tower) -> List<Clue> {
  opening = List.filled_by(level.par, i => Stretch { start: level.log_size + 1 + i * stretch_size })
  opening.flat_map(stretch => tower.hear(stretch))
}

// The log leaves a handful of sets. Listening straight on doesn't single out the true one, and two
// well-chosen stretches would, whichever it was.
fn rewards_aiming(level: Level, tower: Tower) -> Bool {
  // So its ending has stretches to name.
  claim if result and level.is_slow() {
    Hindsight.of(level, tower.hear_up_to(level.log_size)) is not none
  }

  suspects = shortlist(level, tower.hear_up_to(level.log_size)) else return false
  heard = straight_on(level, tower)
  suspects.count(suspect => straight_on(level, suspect) == heard) > 1
    and where_to_listen(level, suspects) is not none
}
