// A slow, plain solver, against which the search and the dealing are tested. It's written from the
// rules alone, and has to stay free of their code.
import ./by_hand { rings }
import ./level { Level }
import ./tower { Clue }
import ./wheel { Wheel }

// Every set of wheels that keeps a tower's rules and has the clues' strengths, in order of lap.
pub fn solutions(level: Level, clues: [Clue]) -> List<List<Wheel>> {
  var wheels = List<Wheel>()
  for lap in level.shortest_lap..=level.longest_lap {
    for first in 1..=lap { wheels.push(Wheel { lap, first }) }
  }

  completions([], wheels, level.wheel_count, clues)
}

// Tries each way to add `count` more wheels from `rest`. `owed` has the strikes that they must
// make.
fn completions(chosen: [Wheel], rest: [Wheel], count: Int, owed: [Clue]) -> List<List<Wheel>> {
  // Adding wheels can't bring together those that never meet.
  meeting = first_meeting(chosen) else return []
  if owed.any(clue => clue.strength > count) { return [] }
  if count == 0 {
    return if meeting > 60 { [chosen] } else { [] }
  }

  usable = rest.filter(wheel => owed.all(clue => clue.strength > 0 or not rings(wheel, clue.beat)))
  unpaid = owed.filter(clue => clue.strength > 0)
  if unpaid.any(clue => not usable.any(wheel => rings(wheel, clue.beat))) { return [] }

  // Nor is there a way if even the busiest wheel of each of the busiest laps would fall short.
  var most_by_lap = List.filled(100, 0)
  for wheel in usable {
    most_by_lap[wheel.lap] =
      max(most_by_lap[wheel.lap], unpaid.count(clue => rings(wheel, clue.beat)))
  }

  if most_by_lap.sorted().reversed()[..count].sum() < unpaid.sum(clue => clue.strength) {
    return []
  }

  usable.flat_map(
    next => completions(
      chosen + [next],
      usable.filter(wheel => wheel.lap > next.lap),
      count - 1,
      unpaid.map(clue => if rings(next, clue.beat) {
        Clue { ..clue, strength: clue.strength - 1 }
      } else {
        clue
      }),
    )
  )
}

// The wheels so far all strike on `beat`, and again after each `cycle`.
fn first_meeting(wheels: [Wheel]) -> Int? {
  var beat = 1, cycle = 1
  for wheel in wheels {
    longer_cycle = cycle / cycle.gcd(wheel.lap) * wheel.lap
    while not rings(wheel, beat) {
      beat += cycle
      if beat > longer_cycle { return none }
    }

    cycle = longer_cycle
  }

  beat
}
