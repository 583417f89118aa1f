// What a slow tower's log leaves open, and where to listen to settle it. The deal and the ending
// share these searches, so changing them would change what's dealt.
import ./level { Level }
import ./stretch { Stretch }
import ./suspects { find_suspects }
import ./telling { stretches_after, tell_apart, telling_stretches }
import ./tower { Clue, Tower }

const fewest_sets = 6
const most_sets = 30

// The sets of wheels that fit a log, or none if they're too few or too many to make a good puzzle.
pub fn shortlist(level: Level, log: [Clue]) -> List<Tower>? {
  suspects = find_suspects(level, log, most_sets + 1)
  if fewest_sets <= suspects.size <= most_sets { suspects } else { none }
}

pub fn where_to_listen(level: Level, suspects: [Tower]) -> List<Stretch>? {
  telling_stretches(suspects, stretches_after(level.log_size))
}

pub data Hindsight { suspects: List<Tower>, stretches: List<Stretch> }

// What the ending says of the log. A tower that isn't slow has none.
pub fn Hindsight.of(level: Level, log: [Clue]) -> Hindsight? {
  claim if result is some(found) {
    found.suspects == shortlist(level, log)
      and 1 <= found.stretches.size <= 2
      and tell_apart(found.stretches, found.suspects)
  }

  if not level.is_slow() { return none }
  suspects = try shortlist(level, log)
  Hindsight { stretches: try where_to_listen(level, suspects), suspects }
}
