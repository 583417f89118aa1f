// A tower's hidden wheels. There's no way to make a Tower that breaks the rules of the game.
import ./stretch { Stretch, stretch_size }
import ./wheel { Wheel, all_strike, have_different_laps, strength, unison }

// Midnight never falls in the first five stretches.
pub const quiet_beats = 5 * stretch_size

// Midnight is the first beat on which every wheel strikes.
pub type Tower { pub readonly wheels: List<Wheel>, pub readonly midnight: Size }
  claim every later in 0..@wheels.size {
    every earlier in 0..later { @wheels[earlier].lap != @wheels[later].lap }
  }
  claim all_strike(@wheels, @midnight)
  claim every beat in 1..@midnight { not all_strike(@wheels, beat) }
  claim @midnight > 60

// What the player is told of every tower's wheels.
pub spec fn keeps_the_rules(wheels: [Wheel]) -> Bool {
  not repeats_a_lap(wheels)
    and ever_meet(wheels)
    and every beat in 1..=60 { not all_strike(wheels, beat) }
}

spec fn repeats_a_lap(wheels: [Wheel]) -> Bool {
  any later in 0..wheels.size {
    any earlier in 0..later { wheels[earlier].lap == wheels[later].lap }
  }
}

spec fn ever_meet(wheels: [Wheel]) -> Bool {
  any beat: Size { all_strike(wheels, beat) }
}

pub spec fn first_meet_on(wheels: [Wheel], beat: Size) -> Bool {
  beat >= 1
    and all_strike(wheels, beat)
    and every earlier in 1..beat { not all_strike(wheels, earlier) }
}

pub fn can_meet(wheels: [Wheel]) -> Bool {
  claim result == ever_meet(wheels)

  joint = unison(wheels) else return false
  prove all_strike(wheels, joint.first)
  true
}

// Why some wheels can't be a tower's.
pub type Flaw = same_lap | never_meet | too_early(beat: Size)

// The first rule that these wheels break.
pub fn flaw_in(wheels: [Wheel]) -> Flaw? {
  claim (result is none) == keeps_the_rules(wheels)
  claim (result is some(:same_lap)) == repeats_a_lap(wheels)
  claim if result is some(:never_meet) { not ever_meet(wheels) }
  claim if result is some(:too_early(beat)) {
    1 <= beat <= 60
      and all_strike(wheels, beat)
      and every earlier in 1..beat { not all_strike(wheels, earlier) }
  }

  if not have_different_laps(wheels) { return :same_lap }
  joint = unison(wheels) else return :never_meet
  prove all_strike(wheels, joint.first)
  if joint.first <= quiet_beats { :too_early(joint.first) } else { none }
}

pub fn Tower.of(wheels: [Wheel]) -> Tower? {
  claim (result is not none) == keeps_the_rules(wheels)
  claim if result is some(tower) { tower.wheels == wheels }

  if flaw_in(wheels) is not none { return none }
  joint = try unison(wheels)
  Tower { wheels, midnight: joint.first }
}

// What a listener learns from one beat. A wrong call also tells them that it isn't midnight, which
// its strength may not.
pub data Clue { beat: Size, strength: Size, is_miss: Bool = false }

pub fn Tower.would_have_been_won(self, clues: [Clue]) -> Bool {
  clues.any(clue => clue.is_miss and clue.beat == @midnight)
}

pub fn Tower.hear(self, stretch: Stretch) -> List<Clue> {
  claim result.size == 12
  claim every i, clue in result {
    clue.beat == stretch.start + i
      and clue.strength == @wheels.count(wheel => wheel.strikes(clue.beat))
  }

  stretch.beats().map(beat => Clue { beat, strength: strength(@wheels, beat) })
}

// Beats 1 to `last`.
pub fn Tower.hear_up_to(self, last: Size) -> List<Clue> {
  claim result.size == last
  claim every i, clue in result {
    clue.beat == i + 1
      and clue.strength == @wheels.count(wheel => wheel.strikes(clue.beat))
      and not clue.is_miss
  }

  List.filled_by(last, i => Clue { beat: i + 1, strength: strength(@wheels, i + 1) })
}
