// Counts strikes without `Wheel.strikes` or `strength`, so that tests can check the code that does
// use them. It has to stay free of that code.
import ./wheel { Wheel }

pub fn rings(wheel: Wheel, beat: Int) -> Bool { beat % wheel.lap == wheel.first % wheel.lap }

pub fn count_by_hand(wheels: [Wheel], beat: Int) -> Int {
  wheels.count(wheel => rings(wheel, beat))
}

// What these wheels sound like in the stretches from these beats.
pub fn sounds_in(wheels: [Wheel], starts: [Int]) -> List<Int> {
  starts.flat_map(start => List.filled_by(12, i => count_by_hand(wheels, start + i)))
}
