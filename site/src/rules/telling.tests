import random
import ./by_hand { sounds_in }
import ./tower { meeting_on }

fn stretches_from(starts: [Int]) -> List<Stretch> { starts.map(start => Stretch { start }) }

fn are_told_apart(towers: [Tower], stretches: [Stretch]) -> Bool {
  starts = stretches.map(stretch => Int(stretch.start))
  Set.of(towers.map(tower => sounds_in(tower.wheels, starts))).size == towers.size
}

// Each tower's other wheel is silent before beat 1,000.
fn towers_with(laps: [Int]) -> List<Tower> {
  laps.map(lap => Tower.of(meeting_on(1000, [lap, 2000])) else panic("it's a tower"))
}

test "a tower that stays silent is told from those that strike, but two silent ones are alike" {
  // They strike on beats 400, 300 and 200.
  towers = towers_with([600, 700, 800])
  expect telling_stretches(towers, stretches_from([1, 189, 300])) == stretches_from([189, 300])
  expect telling_stretches(towers[..2], stretches_from([1, 188, 300])) == stretches_from([300])
  expect telling_stretches(towers, stretches_from([1, 188, 300])) is none
}

test "the fewest stretches are found that tell the towers apart, just if one or two can" {
  var rng = random.new(1), outcomes = [0, 0, 0]
  for _ in 0..300 {
    towers = List.filled_by(rng.between(2, 6), _ => {
      laps = rng.sample([40, 41, 47, 53, 71, 99], 2)
      Tower.of(meeting_on(rng.between(1000, 1500), laps)) else panic("it's a tower")
    })

    choices = stretches_from(List.filled_by(rng.between(1, 5), _ => rng.between(1, 300)))
    fewest = if choices.any(only => are_told_apart(towers, [only])) {
      1
    } else if choices.any(a => choices.any(b => are_told_apart(towers, [a, b]))) {
      2
    } else {
      0
    }

    found = telling_stretches(towers, choices) else []
    expect found.size == fewest and found.all(stretch => choices.has(stretch))
    expect fewest == 0 or are_told_apart(towers, found)
    outcomes[fewest] += 1
  }

  expect outcomes.all(count => count >= 30)
}
