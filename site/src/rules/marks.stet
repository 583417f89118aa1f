// Compares the bench with what the tower was heard to do.
import ./bench { Bench }
import ./tower { Clue }

// One strike, which was made by both the tower and a rival, by the tower alone, or by a rival
// alone.
pub type Mark = explained(axle: Int, lap: Int) | unexplained | extra(axle: Int, lap: Int)

spec fn tower_strikes(marks: [Mark]) -> Int { marks.count(mark => mark is not :extra(_, _)) }

pub fn marks_for(bench: Bench, clue: Clue) -> List<Mark> {
  // Whatever is on the bench, each of the tower's strikes gets just one mark.
  claim tower_strikes(result) == max(clue.strength, 0)

  var marks = List<Mark>()
  for axle, mounted in bench.axles {
    wheel = mounted?.wheel else continue
    if not wheel.strikes(clue.beat) { continue }
    marks.push(
      if marks.size < clue.strength { :explained(axle, wheel.lap) } else { :extra(axle, wheel.lap) }
    )
  }

  while marks.size < clue.strength {
    invariant tower_strikes(marks) == min(marks.size, max(clue.strength, 0))

    marks.push(:unexplained)
  }

  marks
}

pub data Tally { unexplained: Int = 0, extra: Int = 0 }

pub fn tally(bench: Bench, clues: [Clue]) -> Tally {
  marks = clues.flat_map(clue => marks_for(bench, clue))
  Tally {
    unexplained: marks.count(mark => mark is :unexplained),
    extra: marks.count(mark => mark is :extra(_, _)),
  }
}

pub fn Tally.is_match(self) -> Bool { @unexplained == 0 and @extra == 0 }
