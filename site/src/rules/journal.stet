// What's saved about each tower that the player has visited. The wheels aren't, since they can be
// dealt again.
import json { Json }
import ./bench { Bench }
import ./game { Game, calls_allowed }
import ./level { Level }
import ./puzzle { Puzzle, PuzzleNumber }
import ./stretch { Beat, Stretch }
import ./tower { Tower }

// `stars` is kept so that they can be added up without dealing every tower.
pub data Visit {
  puzzle: Puzzle,
  bench: Bench,
  stretches: List<Stretch> = [],
  calls: List<Beat> = [],
  gave_up: Bool = false,
  stars: u8 = 0,
}
  where bench.axles.size == puzzle.level.wheel_count
    and stretches.size <= puzzle.level.candles
    and calls.size <= calls_allowed

pub Visit is Json

pub fn Visit.of(puzzle: Puzzle, game: Game, bench: Bench) -> Visit {
  require game.level == puzzle.level

  // Coming back to a tower never gives back a candle or a call, or loses what was heard.
  claim identical(result.resume(game.hidden_tower()), game)
  claim result.puzzle == puzzle and result.bench == bench and result.stars == game.stars()
  claim result.is_over() == game.is_over()

  Visit {
    puzzle,
    bench,
    stretches: game.stretches,
    calls: game.calls,
    gave_up: game.gave_up,
    stars: u8(game.stars()),
  }
}

pub fn Visit.resume(self, tower: Tower) -> Game {
  Game.restored(@puzzle.level, tower, @stretches, @calls, @gave_up)
}

fn Visit.is_over(self) -> Bool { @stars > 0 or @gave_up or @calls.size == calls_allowed }

// The latest visit is last.
pub data Journal { visits: List<Visit> = [] }

pub Journal is Json

// All the games are saved as one text. A damaged record is left out, so as not to lose the others.
pub fn Journal.from_text(text: Str) -> Journal? {
  if json.try_decode<Journal>(text) is some(whole) { return whole }
  unread = try json.try_decode<UnreadJournal>(text)
  Journal { visits: unread.visits.filter_map(visit => json.try_decode<Visit>(visit.text())) }
}

data UnreadJournal { visits: List<json.RawJson> }
UnreadJournal is Json

pub proof fn a_journal_reads_back(journal: Journal) {
  claim Journal.from_text(json.encode(journal)) == journal
}

pub fn Journal.visit_to(self, puzzle: Puzzle) -> Visit {
  // A tower never opens with another's game, and starts afresh only if it has no record.
  claim result.puzzle == puzzle
  claim if any visit in @visits { visit.puzzle == puzzle } {
    @visits.has(result)
  } else {
    result == Visit { puzzle, bench: Bench(puzzle.level.wheel_count) }
  }

  @visits.last_where(visit => visit.puzzle == puzzle)
    else Visit { puzzle, bench: Bench(puzzle.level.wheel_count) }
}

pub fn Journal.write(edit self, visit: Visit) {
  claim @visit_to(visit.puzzle) == visit and @latest_puzzle() == visit.puzzle

  // Every other tower keeps its game, and its place in the order of visits.
  claim every other: Puzzle {
    other == visit.puzzle or @visit_to(other) == (old self).visit_to(other)
  }

  claim @visits == old @visits.filter(other => other.puzzle != visit.puzzle) + [visit]

  // A tower's stars are never counted twice.
  claim @visits.count(other => other.puzzle == visit.puzzle) == 1

  @visits.retain(other => other.puzzle != visit.puzzle)
  @visits.push(visit)
}

pub fn Journal.latest_puzzle(self) -> Puzzle {
  @visits.last()?.puzzle else Puzzle { level: :gatehouse, number: 1 }
}

// The tower that the player was last in at this level or, if that's over, the next that isn't.
pub fn Journal.next_in(self, level: Level) -> Puzzle {
  var number = @visits.last_where(visit => visit.puzzle.level == level)?.puzzle.number else 1
  while @visit_to(Puzzle { level, number }).is_over() {
    number = PuzzleNumber.of(number + 1) else 1
  }

  Puzzle { level, number }
}

pub fn Journal.stars_in(self, level: Level) -> Int {
  @visits.filter(visit => visit.puzzle.level == level).sum(visit => Int(visit.stars))
}
