// A wheel, the strength of a beat, and the beats on which several wheels strike together.
import json { Json }
import ./lemmas { hits, meet_after, realigns }

// Beats are counted from 1. A wheel strikes on beat `first`, and again after each `lap` beats.
pub data Wheel { lap: Int, first: Int } where 1 <= first <= lap
pub Wheel is Json

// The wheel with this lap that strikes on `beat`.
pub fn Wheel.through(beat: Size, lap: Int) -> Wheel {
  require beat >= 1 and lap >= 1
  claim result.lap == lap and result.strikes(beat)
  claim if beat <= lap { result.first == beat }

  Wheel { lap, first: (beat - 1) % lap + 1 }
}

// How many beats have gone by since the wheel last struck.
pub fn Wheel.phase(self, beat: Size) -> Int { (beat - @first).floor_mod(@lap) }

pub fn Wheel.strikes(self, beat: Size) -> Bool { @phase(beat) == 0 }

pub fn Wheel.strike_after(self, beat: Size) -> Size {
  claim result > beat and @strikes(result)
  claim every passed in beat + 1..result { not @strikes(passed) }

  beat + @lap - @phase(beat)
}

// This pins down `strikes`, on which all the other claims rest.
pub proof fn strikes_once_a_lap(wheel: Wheel, beat: Size) {
  claim if 1 <= beat <= wheel.lap { wheel.strikes(beat) == (beat == wheel.first) }
  claim if beat > wheel.lap { wheel.strikes(beat) == wheel.strikes(beat - wheel.lap) }
}

pub fn strength(wheels: [Wheel], beat: Size) -> Int {
  claim result == wheels.filter(wheel => wheel.strikes(beat)).size
  claim (result == wheels.size) == all_strike(wheels, beat)

  wheels.count(wheel => wheel.strikes(beat))
}

pub fn all_strike(wheels: [Wheel], beat: Size) -> Bool { wheels.all(wheel => wheel.strikes(beat)) }

pub fn have_different_laps(wheels: [Wheel]) -> Bool {
  for later in 0..wheels.size {
    for earlier in 0..later {
      if wheels[earlier].lap == wheels[later].lap { return false }
    }
  }

  true
}

// The beats on which several wheels all strike are evenly spaced, like those of one large wheel.
// Returns that wheel, or none if they never strike together.
pub fn unison(wheels: [Wheel]) -> Wheel? {
  claim every beat: Size {
    all_strike(wheels, beat) == (result?.strikes(beat) else false)
  }

  var joint = Wheel { lap: 1, first: 1 }
  for i, wheel in wheels {
    invariant every beat: Size { all_strike(wheels[..i], beat) == joint.strikes(beat) }

    joint = try joint.meeting(wheel)
  }

  joint
}

// The wheel that strikes just when both of these do.
pub fn Wheel.meeting(self, other: Wheel) -> Wheel? {
  claim every beat: Size {
    (@strikes(beat) and other.strikes(beat)) == (result?.strikes(beat) else false)
  }

  laps = @laps_to_realign(other)
  for done in 0..laps {
    invariant every earlier in 0..done { not meet_after(self, other, earlier) }

    first = @first + done * @lap
    if other.strikes(first) {
      joint = Wheel { lap: laps * @lap, first }
      prove every beat: Size {
        (hits(self, beat) and hits(other, beat)) == hits(joint, beat)
      } by {
        lemmas.meet_once_a_cycle(self, other, joint, laps, done, beat)
      }

      return joint
    }
  }

  prove every beat: Size { not (hits(self, beat) and hits(other, beat)) } by {
    lemmas.repeats_the_first_cycle(self, other, laps, beat)
  }

  none
}

// The fewest laps of this wheel that make a whole number of the other's.
fn Wheel.laps_to_realign(self, other: Wheel) -> Int {
  claim result >= 1 and realigns(self, other, result)
  claim every fewer in 1..result { not realigns(self, other, fewer) }

  for laps in 1..other.lap {
    if laps * @lap % other.lap == 0 { return laps }
  }

  other.lap
}
