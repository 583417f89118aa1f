// Finds the towers that could have made what's been heard. It uses only what the player is told:
// the level's number of wheels and range of laps, and the rules that every Tower keeps.
import ./level { Level }
import ./tower { Clue, Tower }
import ./wheel { Wheel }

// Stops counting at `limit`.
pub fn count_suspects(level: Level, clues: [Clue], limit: Int) -> Int {
  find_suspects(level, clues, limit).size
}

pub fn find_suspects(level: Level, clues: [Clue], limit: Int) -> List<Tower> {
  strikes = clues.filter(clue => clue.strength > 0)
  silences = clues.filter(clue => clue.strength == 0)
  var search = Search {
    misses: clues.filter(clue => clue.is_miss),
    unexplained: strikes.map(clue => clue.strength),
    wheel_count: level.wheel_count,
    limit,
  }

  search.choose_from(candidates_for(level, strikes, silences))
  search.found
}

// A wheel, and the positions of the clues on which it strikes, among those that aren't silent.
type Candidate { wheel: Wheel, explains: List<Int> }

// The wheels that strike on no silent beat. A log is mostly silence, which rules out nearly all.
fn candidates_for(level: Level, strikes: [Clue], silences: [Clue]) -> List<Candidate> {
  positions = List.filled_by(strikes.size, i => Int(i))
  var candidates = List<Candidate>()
  for lap in level.shortest_lap..=level.longest_lap {
    var is_ruled_out = List.filled(lap + 1, false)
    for silence in silences { is_ruled_out[Wheel.through(silence.beat, lap).first] = true }
    for first in 1..=lap {
      if is_ruled_out[first] { continue }
      wheel = Wheel { lap, first }
      candidates.push(Candidate {
        wheel,
        explains: positions.filter(i => wheel.strikes(strikes[i].beat)),
      })
    }
  }

  candidates
}

// `unexplained` has, for each of those clues, the strikes that the chosen wheels don't account for.
type Search {
  misses: List<Clue>,
  unexplained: List<Int>,
  wheel_count: Int,
  limit: Int,
  chosen: List<Wheel> = [],
  found: List<Tower> = [],
}

fn Search.choose_from(edit self, candidates: [Candidate]) {
  wheels_left = @wheel_count - @chosen.size
  busiest = candidates.map(candidate => candidate.explains.size).max() else 0
  if @unexplained.sum() > wheels_left * busiest { return }
  if wheels_left == 0 {
    if Tower.of(@chosen) is some(tower) and not tower.would_have_been_won(@misses) {
      @found.push(tower)
    }

    return
  }

  // Some wheel has to make the first unexplained strike. Each one that could is tried, and is then
  // left out of the later tries, so that no set of wheels is counted twice.
  target = @unexplained.find_where(strikes => strikes > 0)
  var others = candidates.filter(candidate => not candidate.could_make(target))
  for candidate in reverse candidates {
    if @found.size >= @limit { return }
    if not candidate.could_make(target) { continue }
    @try_with(candidate, others)
    others.push(candidate)
  }
}

// Once every strike is explained there's no target, and any wheel that's kept silent will do.
fn Candidate.could_make(self, target: Int?) -> Bool { @explains.has(target else return true) }

fn Search.try_with(edit self, candidate: Candidate, others: [Candidate]) {
  @chosen.push(candidate.wheel)
  for i in candidate.explains { @unexplained[i] -= 1 }
  @choose_from(
    others.filter(other => can_share_a_tower(candidate.wheel, other.wheel) and @has_room_for(other))
  )
  for i in candidate.explains { @unexplained[i] += 1 }
  _ = @chosen.pop()
}

fn Search.has_room_for(self, candidate: Candidate) -> Bool {
  candidate.explains.all(i => @unexplained[i] > 0)
}

fn can_share_a_tower(a: Wheel, b: Wheel) -> Bool {
  a.lap != b.lap and (a.first - b.first) % a.lap.gcd(b.lap) == 0
}
