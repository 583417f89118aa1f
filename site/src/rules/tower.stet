// A tower's hidden wheels. There's no way to make a Tower that breaks the rules of the game.
import ./stretch { Stretch, stretch_size }
import ./wheel { Wheel, all_strike, have_different_laps, strength, unison }

// Midnight never falls in the first five stretches.
pub const quiet_beats = 5 * stretch_size

// Midnight is the first beat on which every wheel strikes.
pub type Tower { pub readonly wheels: List<Wheel>, pub readonly midnight: Size }
  claim every later in 0..@wheels.size {
    every earlier in 0..later { @wheels[earlier].lap != @wheels[later].lap }
  }
  claim all_strike(@wheels, @midnight)
  claim every beat in 1..@midnight { not all_strike(@wheels, beat) }
  claim @midnight > 60

// What the player is told of every tower's wheels.
pub spec fn keeps_the_rules(wheels: [Wheel]) -> Bool {
  not repeats_a_lap(wheels)
    and ever_meet(wheels)
    and every beat in 1..=60 { not all_strike(wheels, beat) }
}

spec fn repeats_a_lap(wheels: [Wheel]) -> Bool {
  any later in 0..wheels.size {
    any earlier in 0..later { wheels[earlier].lap == wheels[later].lap }
  }
}

spec fn ever_meet(wheels: [Wheel]) -> Bool { any beat: Size { all_strike(wheels, beat) } }

pub fn Tower.of(wheels: [Wheel]) -> Tower? {
  claim if result is some(tower) { tower.wheels == wheels }

  if not have_different_laps(wheels) { return none }
  joint = try unison(wheels)
  if joint.first <= quiet_beats { return none }
  Tower { wheels, midnight: joint.first }
}

// What a listener learns from one beat.
pub data Clue { beat: Size, strength: Int }

pub fn Tower.hear(self, stretch: Stretch) -> List<Clue> {
  claim result.size == 12
  claim every i, clue in result {
    clue.beat == stretch.start + i
      and clue.strength == @wheels.count(wheel => wheel.strikes(clue.beat))
  }

  stretch.beats().map(beat => Clue { beat, strength: strength(@wheels, beat) })
}
