import ./stretch { Stretch }
import ./tower { meeting_on }
import ./wheel { strength }

pub fn wheels_of(level: Level) -> List<Wheel> {
  var wheels = List<Wheel>()
  for lap in level.shortest_lap..=level.longest_lap {
    for first in 1..=lap { wheels.push(Wheel { lap, first }) }
  }

  wheels
}

// Tries every set of three wheels.
fn count_chapels_slowly(clues: [Clue]) -> Int {
  wheels = wheels_of(:chapel)
    .filter(wheel => clues.all(clue => clue.strength > 0 or not wheel.strikes(clue.beat)))
  var count = 0
  for i, a in wheels {
    for j, b in wheels[..i] {
      for c in wheels[..j] {
        fits = clues.all(clue => strength([a, b, c], clue.beat) == clue.strength)
        if fits and Tower.of([a, b, c]) is not none { count += 1 }
      }
    }
  }

  count
}

fn clues_from(wheels: [Wheel], starts: [u8]) -> List<Clue> {
  beats = starts.flat_map(start => Stretch { start: Int(start) + 1 }.beats())
  beats.map(beat => Clue { beat, strength: strength(wheels, beat) })
}

type Lap = Int where 3 <= it <= 14

test "the search agrees with trying every chapel" (laps: [Lap; 3], beat: u16, starts: [u8; 2]) {
  wheels = meeting_on(Int(beat) + 61, laps.map(lap => Int(lap)))
  clues = clues_from(wheels, starts[..each(1, 2)])
  expect count_suspects(:chapel, clues, 1_000_000) == count_chapels_slowly(clues)
}

// If a chapel strikes only once in its first twelve beats, its silent laps are 13 and 14.
test "wheels that haven't been heard yet are counted too, if they make a lawful tower" {
  // The wheel that strikes on beat 2 may have a lap of 11 or 12.
  on_two = clues_from([Wheel { lap: 12, first: 2 }], [0])
  expect count_suspects(:chapel, on_two, 100) == 2 and count_chapels_slowly(on_two) == 2

  // Here all three would have to strike on beat 13, which is too early for midnight.
  on_one = clues_from([Wheel { lap: 12, first: 1 }], [0])
  expect count_suspects(:chapel, on_one, 100) == 0
}

test "counting stops at the limit" { expect count_suspects(:cathedral, [], 100) == 100 }
