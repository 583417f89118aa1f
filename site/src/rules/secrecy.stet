// Proves that a game gives away nothing of its tower before the end. None of this runs.
//
// The page can reach the tower only through the methods that package.stet lists, so cover a new one
// here before listing it there.
part of game

// Two games that are still on, in which the player has done, heard and been told the same things.
// Their towers may differ in every other way.
pub spec fn are_alike(a: Game, b: Game) -> Bool {
  not a.is_over()
    and not b.is_over()
    and a.level == b.level
    and a.tower.wheels.size == b.tower.wheels.size
    and a.stretches == b.stretches
    and a.calls == b.calls
    and every beat: Size {
      if a.has_heard(beat) or a.was_miscalled(beat) {
        strength(a.tower.wheels, beat) == strength(b.tower.wheels, beat)
      }
    }
}

// Nothing that the player has heard or been told rules out this tower.
pub spec fn Game.could_be_in(self, other: Tower) -> Bool {
  are_alike(self, Game { ..self, tower: other })
}

pub proof fn no_question_tells_them_apart(
  a: Game,
  b: Game,
  stretch: Stretch,
  beat: Size,
  call: Beat,
  star: Star,
) {
  require are_alike(a, b)
  claim a.revealed_tower() is none and b.revealed_tower() is none
  claim a.known_strength(beat) == b.known_strength(beat)
  claim a.clues_in(stretch) == b.clues_in(stretch)
  claim a.log() == b.log()
  claim a.wrong_calls() == b.wrong_calls()
  claim a.clues() == b.clues() by {
    flat_map_same(
      a.stretches,
      heard => a.tower.hear(heard),
      b.stretches,
      heard => b.tower.hear(heard),
    )
  }

  claim a.has_heard(beat) == b.has_heard(beat) and a.is_free(stretch) == b.is_free(stretch)
  claim a.reason_to_spare(call) == b.reason_to_spare(call)
  claim a.first_unheard_beat() == b.first_unheard_beat()
  claim a.candles_left() == b.candles_left() and a.calls_left() == b.calls_left()
  claim a.can_hear_more() == b.can_hear_more()
  claim a.is_won() == b.is_won()
    and a.has_earned(star) == b.has_earned(star)
    and a.stars() == b.stars()
}

// Listening gets the same answer in both, and tells them apart only if that stretch differs.
pub fn listening_tells_only_its_stretch(
  edit a: Game,
  edit b: Game,
  stretch: Stretch,
) -> ProofOnly<Bool> {
  claim result

  has_same_answer = a.listen(stretch) == b.listen(stretch)
  sounds_the_same = a.clues_in(stretch) == b.clues_in(stretch)

  // Saying this of each beat saves a long search.
  prove every beat in stretch.start..stretch.start + 12 {
    if a.tower.hear(stretch) == b.tower.hear(stretch) {
      strength(a.tower.wheels, beat) == strength(b.tower.wheels, beat)
    }
  } by {
    prove a.tower.hear(stretch)[beat - stretch.start].beat == beat
    prove b.tower.hear(stretch)[beat - stretch.start].beat == beat
  }

  proof_only(
    if old are_alike(a, b) {
      has_same_answer and if sounds_the_same { are_alike(a, b) }
    }
  )
}

// A call is spared in both or in neither, so sparing is no free hint. Unless it wins, it gets the
// same verdict in both, and tells them apart only if its own beat differs.
pub fn a_miss_tells_only_its_beat(edit a: Game, edit b: Game, beat: Beat) -> ProofOnly<Bool> {
  claim result

  (in_a, in_b) = (a.call(beat), b.call(beat))
  if in_a == :midnight or in_b == :midnight {
    return proof_only(if old are_alike(a, b) { in_a != :spared and in_b != :spared })
  }

  sounds_the_same = a.known_strength(beat) == b.known_strength(beat)
  proof_only(
    if old are_alike(a, b) {
      in_a == in_b
        and a.is_over() == b.is_over()
        and if sounds_the_same and not a.is_over() { are_alike(a, b) }
    }
  )
}
