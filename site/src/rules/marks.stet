// Compares the bench with what the tower was heard to do.
import ./bench { Bench, rivals_striking }
import ./tower { Clue }
import ./wheel { strength }

// One strike, which was made by both the tower and a rival, by the tower alone, or by a rival
// alone.
pub type Mark = explained(axle: Int, lap: Int) | unexplained | extra(axle: Int, lap: Int)

spec fn tower_strikes(marks: [Mark]) -> Int { marks.count(mark => mark is not :extra(_, _)) }

spec fn shortfall(bench: Bench, clue: Clue) -> Int {
  max(clue.strength - rivals_striking(bench.axles, clue.beat), 0)
}

spec fn surplus(bench: Bench, clue: Clue) -> Int {
  max(rivals_striking(bench.axles, clue.beat) - clue.strength, 0)
}

// The bench has the tower's strength on every beat that was heard.
pub spec fn sounds_the_same(bench: Bench, clues: [Clue]) -> Bool {
  every clue in clues { rivals_striking(bench.axles, clue.beat) == clue.strength }
}

pub fn marks_for(bench: Bench, clue: Clue) -> List<Mark> {
  // Whatever is on the bench, each of the tower's strikes gets just one mark.
  claim tower_strikes(result) == clue.strength
  claim result.count(mark => mark is :unexplained) == shortfall(bench, clue)
  claim result.count(mark => mark is :extra(_, _)) == surplus(bench, clue)

  // A mark only ever names a rival that strikes on its beat.
  claim every mark in result {
    if mark is :explained(axle, lap) | :extra(axle, lap) {
      bench.axles.get(axle) is some(some(rival))
        and rival.wheel.lap == lap
        and rival.wheel.strikes(clue.beat)
    }
  }

  var marks = List<Mark>()
  for axle, mounted in bench.axles {
    invariant marks.size == rivals_striking(bench.axles[..axle], clue.beat)
    invariant marks.count(mark => mark is :extra(_, _)) == max(marks.size - clue.strength, 0)
    invariant marks.count(mark => mark is :unexplained) == 0

    wheel = mounted?.wheel else continue
    if not wheel.strikes(clue.beat) { continue }
    marks.push(
      if marks.size < clue.strength { :explained(axle, wheel.lap) } else { :extra(axle, wheel.lap) }
    )
  }

  while marks.size < clue.strength {
    invariant tower_strikes(marks) == min(marks.size, clue.strength)
    invariant marks.count(mark => mark is :unexplained) + max(clue.strength - marks.size, 0)
      == shortfall(bench, clue)

    marks.push(:unexplained)
  }

  marks
}

// The beats of a log that are shown. Those that are left out would have had no mark.
pub fn worth_showing(bench: Bench, log: [Clue]) -> List<Clue> {
  claim result
    == log.filter(clue => clue.strength > 0 or rivals_striking(bench.axles, clue.beat) > 0)

  wheels = bench.wheels()
  log.filter(clue => clue.strength > 0 or strength(wheels, clue.beat) > 0)
}

pub data Tally { unexplained: Int = 0, extra: Int = 0 }

pub fn tally(bench: Bench, clues: [Clue]) -> Tally {
  claim result.unexplained == clues.sum(clue => shortfall(bench, clue))
  claim result.extra == clues.sum(clue => surplus(bench, clue))
  claim result.is_match() == sounds_the_same(bench, clues)

  marks = clues.flat_map(clue => marks_for(bench, clue))
  Tally {
    unexplained: marks.count(mark => mark is :unexplained),
    extra: marks.count(mark => mark is :extra(_, _)),
  }
}

pub fn Tally.is_match(self) -> Bool { @unexplained == 0 and @extra == 0 }
