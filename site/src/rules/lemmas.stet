// The arithmetic behind `Wheel.meeting`. None of it runs.
//
// A "cycle" of two wheels is `laps` laps of the first, which is also a whole number of laps of the
// second.
import ./wheel { Wheel }

// This is `Wheel.strikes` for a proof's numbers, which have no limit.
pub spec fn hits(wheel: Wheel, beat: Int) -> Bool { (beat - wheel.first).floor_mod(wheel.lap) == 0 }

pub spec fn realigns(a: Wheel, b: Wheel, laps: Int) -> Bool { laps * a.lap % b.lap == 0 }

// Whether `b` strikes as `a` finishes this many laps.
pub spec fn meet_after(a: Wheel, b: Wheel, laps: Int) -> Bool { hits(b, a.first + laps * a.lap) }

// How many laps the wheel has made since its first strike.
pub spec fn laps_by(wheel: Wheel, beat: Int) -> Int { (beat - wheel.first).floor_div(wheel.lap) }

// The strike in the first cycle that a later strike repeats.
pub spec fn original(wheel: Wheel, laps: Int, beat: Int) -> Int {
  require laps >= 1

  wheel.first + laps_by(wheel, beat).floor_mod(laps) * wheel.lap
}

pub proof fn repeats_the_first_cycle(a: Wheel, b: Wheel, laps: Int, beat: Int) {
  require laps >= 1 and realigns(a, b, laps)
  claim if hits(a, beat) {
    beat == original(a, laps, beat) + laps_by(a, beat).floor_div(laps) * (laps * a.lap)
  }

  claim if hits(a, beat) {
    hits(b, beat) == meet_after(a, b, laps_by(a, beat).floor_mod(laps))
  }
}

// Two meetings in one cycle would make a shorter cycle, and this one is the shortest.
pub proof fn meet_once_a_cycle(a: Wheel, b: Wheel, joint: Wheel, laps: Int, done: Int, beat: Int) {
  require 0 <= done < laps and realigns(a, b, laps)
  require every fewer in 1..laps { not realigns(a, b, fewer) }
  require joint.lap == laps * a.lap and joint.first == a.first + done * a.lap
  require hits(b, joint.first)
  claim (hits(a, beat) and hits(b, beat)) == hits(joint, beat)

  if hits(a, beat) and hits(b, beat) {
    repeats_the_first_cycle(a, b, laps, beat)
    twin = original(a, laps, beat)
    rest = laps_by(a, beat).floor_mod(laps)
    apart = max(rest - done, done - rest)
    prove realigns(a, b, apart)

    // So `apart` is 0, and this meeting repeats the one that was found.
    prove twin == joint.first
  }
}
