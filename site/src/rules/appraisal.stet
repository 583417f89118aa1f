// Decides when the page may encourage a bench. Nothing here is given the tower, so it can't let
// slip more than the player has heard and been told.
import ./bench { Bench }
import ./marks { tally }
import ./stretch { Beat }
import ./tower { Clue, keeps_the_rules }
import ./wheel { all_strike, strength }

// A bench that matches the clues is `incomplete` while it has an empty axle.
pub type Appraisal = mismatched | incomplete | plausible

pub fn appraise(bench: Bench, clues: [Clue]) -> Appraisal {
  spec is_full_match =
    (every axle in bench.axles { axle is not none }) and tally(bench, clues).is_match()
  claim (result == :plausible) == (is_full_match and keeps_the_rules(bench.wheels()))

  if not tally(bench, clues).is_match() { return :mismatched }
  if bench.free_axle() is not none { return :incomplete }
  :plausible
}

// The beat that the bench offers as a call of midnight.
pub fn prediction(bench: Bench) -> Beat? {
  claim (result is not none) == (bench.is_fully_latched() and keeps_the_rules(bench.wheels()))
  claim if result is some(beat) { beat > 60 and all_strike(bench.wheels(), beat) }

  if bench.is_fully_latched() { bench.beat } else { none }
}
