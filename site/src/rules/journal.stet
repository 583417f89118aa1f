// What's saved about each tower that the player has visited. The wheels aren't, since they can be
// dealt again.
import json { Json }
import ./bench { Bench }
import ./game { Game, calls_allowed }
import ./puzzle { Puzzle }
import ./stretch { Beat, Stretch }
import ./tower { Tower }

// `stars` is kept so that they can be added up without dealing every tower.
pub data Visit {
  puzzle: Puzzle,
  bench: Bench,
  stretches: List<Stretch> = [],
  calls: List<Beat> = [],
  gave_up: Bool = false,
  stars: u8 = 0,
}
  where bench.axles.size == puzzle.level.wheel_count
    and stretches.size <= puzzle.level.candles
    and calls.size <= calls_allowed

pub Visit is Json

pub fn Visit.of(puzzle: Puzzle, game: Game, bench: Bench) -> Visit {
  require game.level == puzzle.level

  // Coming back to a tower never gives back a candle or a call, or loses what was heard.
  claim identical(result.resume(game.tower), game)

  Visit {
    puzzle,
    bench,
    stretches: game.stretches,
    calls: game.calls,
    gave_up: game.gave_up,
    stars: u8(game.stars()),
  }
}

pub fn Visit.resume(self, tower: Tower) -> Game {
  Game.restored(@puzzle.level, tower, @stretches, @calls, @gave_up)
}

// The latest visit is last.
pub data Journal { visits: List<Visit> = [] }

pub Journal is Json

pub fn Journal.visit_to(self, puzzle: Puzzle) -> Visit {
  @visits.last_where(visit => visit.puzzle == puzzle)
    else Visit { puzzle, bench: Bench(puzzle.level.wheel_count) }
}

pub fn Journal.write(edit self, visit: Visit) {
  @visits.retain(other => other.puzzle != visit.puzzle)
  @visits.push(visit)
}

pub fn Journal.latest_puzzle(self) -> Puzzle {
  @visits.last()?.puzzle else Puzzle { level: :gatehouse, number: 1 }
}
