// Decides when the page may encourage a bench. No code here is given the tower, so it can't let
// slip more than the player has heard and been told.
import ./bench { Bench }
import ./game { Game }
import ./marks { sounds_the_same, tally }
import ./stretch { Beat }
import ./tower { Clue, Flaw, Tower, can_meet, first_meet_on, flaw_in, keeps_the_rules }
import ./wheel { all_strike }

// A bench that matches the clues is `incomplete` while it has an empty axle. It's only held to a
// tower's rules once it's full, since another wheel can put off its first meeting. It's `miscalled`
// if its midnight has been called, and wasn't the tower's.
pub type Appraisal = mismatched | incomplete | flawed(Flaw) | miscalled(beat: Size) | plausible

pub fn appraise(bench: Bench, clues: [Clue]) -> Appraisal {
  spec is_full = every axle in bench.axles { axle is not none }
  spec is_full_match = is_full and sounds_the_same(bench, clues)
  claim (result == :mismatched) == not sounds_the_same(bench, clues)
  claim (result == :incomplete) == (sounds_the_same(bench, clues) and not is_full)
  claim if result is :flawed(flaw) { flaw_in(bench.wheels()) == flaw }
  claim (result is :plausible | :miscalled(_))
    == (is_full_match and keeps_the_rules(bench.wheels()))
  claim if result is :miscalled(beat) {
    first_meet_on(bench.wheels(), beat) and any clue in clues { clue.is_miss and clue.beat == beat }
  }

  if not tally(bench, clues).is_match() { return :mismatched }
  if bench.free_axle() is not none { return :incomplete }
  if flaw_in(bench.wheels()) is some(flaw) { return :flawed(flaw) }
  rival = Tower.of(bench.wheels()) else panic("these wheels have no flaw")
  if rival.would_have_been_won(clues) { :miscalled(rival.midnight) } else { :plausible }
}

// The notebook helps to match the bells, so it holds only a full, matching bench to a tower's
// rules. The crank looks for a beat on which all the wheels strike, and would turn for ever if
// there were none. So it puts that first, even on a bench that's short, mismatched or repeats a
// lap.
pub fn appraise_for_cranking(bench: Bench, clues: [Clue]) -> Appraisal {
  // The crank and the notebook never disagree on whether to encourage a bench.
  claim (result == :plausible) == (appraise(bench, clues) == :plausible)

  if can_meet(bench.wheels()) { appraise(bench, clues) } else { :flawed(:never_meet) }
}

// A full bench is encouraged just if the game would have gone the same way in a tower of its
// wheels. So nothing that the player has been told is overlooked, and the true wheels always pass.
pub proof fn encourages_what_could_be_the_tower(game: Game, bench: Bench, rival: Tower) {
  require not game.is_over() and bench.free_axle() is none
  require rival.wheels == bench.wheels() and rival.wheels.size == game.hidden_tower().wheels.size
  claim if appraise(bench, game.clues()) returns appraisal {
    (appraisal == :plausible) == game.could_be_in(rival)
  }

  prove keeps_the_rules(bench.wheels())
  prove if game.could_be_in(rival) { sounds_the_same(bench, game.clues()) }
  prove every beat: Size {
    first_meet_on(bench.wheels(), beat) == (beat == rival.midnight)
  }
}

// The beat that the bench offers as a call of midnight.
pub fn prediction(bench: Bench, clues: [Clue]) -> Beat? {
  spec is_at_its_midnight = bench.is_fully_latched() and first_meet_on(bench.wheels(), bench.beat)
  claim (result is not none) == (is_at_its_midnight and appraise(bench, clues) == :plausible)
  claim if result is some(beat) {
    beat == bench.beat and beat > 60 and all_strike(bench.wheels(), beat)
  }

  if not bench.is_fully_latched() or bench.previous_stop() is not none { return none }
  if appraise(bench, clues) == :plausible { bench.beat } else { none }
}

// For all that the player knows, a call that's offered would win. With the true wheels, it does.
pub proof fn an_offer_could_win(game: Game, bench: Bench, rival: Tower) {
  require not game.is_over()
  require rival.wheels == bench.wheels() and rival.wheels.size == game.hidden_tower().wheels.size
  claim if prediction(bench, game.clues()) returns offer {
    offer is none or (game.could_be_in(rival) and offer == rival.midnight)
  }
}
