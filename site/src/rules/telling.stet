// Finds where to listen so as to tell some towers apart, whichever of them is the true one.
import ./stretch { Stretch, stretch_size }
import ./tower { Tower }
import ./wheel { strength }

// No two of these towers sound alike in all of these stretches.
pub spec fn tell_apart(stretches: [Stretch], towers: [Tower]) -> Bool {
  every later in 0..towers.size {
    every earlier in 0..later {
      any stretch in stretches { differ_in(stretch, towers[earlier], towers[later]) }
    }
  }
}

spec fn differ_in(stretch: Stretch, a: Tower, b: Tower) -> Bool {
  any beat in stretch.start..stretch.start + 12 {
    strength(a.wheels, beat) != strength(b.wheels, beat)
  }
}

// The stretches that begin soon after a log. A tower is dealt only if two of these are enough, so
// changing them would change what's dealt.
pub fn stretches_after(log_size: Size) -> List<Stretch> {
  List.filled_by(240, i => Stretch { start: log_size + 1 + i })
}

// One of the choices that tells the towers apart, or failing that two.
pub fn telling_stretches(towers: [Tower], choices: [Stretch]) -> List<Stretch>? {
  claim if result is some(stretches) { 1 <= stretches.size <= 2 and tell_apart(stretches, towers) }

  claim (result is none) == every first in choices {
    every second in choices { not tell_apart([first, second], towers) }
  }

  trials = choices.map(stretch => try_out(stretch, towers))
  for i, trial in trials {
    invariant every done in 0..i { not tell_apart([choices[done], choices[done]], towers) }

    proof settles_just_if_they_tell(towers, choices[i], choices[i], trial, trial)
    if trial.mixups.is_empty() { return [choices[i]] }
  }

  for i, second in choices {
    invariant every a in 0..i {
      every b in 0..i { not tell_apart([choices[a], choices[b]], towers) }
    }

    for j, first in choices[..i] {
      invariant every done in 0..j {
        not tell_apart([choices[done], second], towers)
          and not tell_apart([second, choices[done]], towers)
      }

      proof settles_just_if_they_tell(towers, first, second, trials[j], trials[i])
      if trials[i].settles(trials[j]) { return [first, second] }
    }
  }

  none
}

// How each tower sounds in one stretch, and the positions of each two that sound the same.
type Trial { sounds: List<List<Int>>, mixups: List<(Int, Int)> }

spec fn is_trial_of(trial: Trial, stretch: Stretch, towers: [Tower]) -> Bool {
  opaque
  trial.sounds.size == towers.size
    and (every a in 0..towers.size {
      every b in 0..towers.size {
        (trial.sounds[a] != trial.sounds[b]) == differ_in(stretch, towers[a], towers[b])
      }
    })
    and lists_the_pairs_alike(trial.mixups, trial.sounds)
}

spec fn lists_the_pairs_alike(pairs: [(Int, Int)], sounds: [List<Int>]) -> Bool {
  (every pair in pairs {
    0 <= pair.0 < pair.1 < sounds.size and sounds[pair.0] == sounds[pair.1]
  })
    and every later in 0..sounds.size {
      every earlier in 0..later {
        sounds[earlier] != sounds[later] or pairs.has((earlier, later))
      }
    }
}

fn try_out(stretch: Stretch, towers: [Tower]) -> Trial {
  claim is_trial_of(result, stretch, towers)

  sounds = towers.map(tower => sound_of(tower, stretch))

  Trial { mixups: pairs_alike(sounds), sounds }
}

// Whether this stretch tells apart all that the other mixes up.
fn Trial.settles(self, other: Trial) -> Bool {
  other.mixups.all(((a, b)) => @sounds[a] != @sounds[b])
}

proof fn settles_just_if_they_tell(
  towers: [Tower],
  a: Stretch,
  b: Stretch,
  first: Trial,
  second: Trial,
) {
  require is_trial_of(first, a, towers) and is_trial_of(second, b, towers)
  claim if second.settles(first) returns settles { settles == tell_apart([a, b], towers) }
  claim tell_apart([a, b], towers) == tell_apart([b, a], towers)
  claim if a == b { first.mixups.is_empty() == tell_apart([a, b], towers) }
  claim if first.mixups.is_empty() { tell_apart([a], towers) }

  prove every later in 0..towers.size {
    every earlier in 0..later {
      first.mixups.has((earlier, later)) == not differ_in(a, towers[earlier], towers[later])
    }
  }
}

fn sound_of(tower: Tower, stretch: Stretch) -> List<Int> {
  List.filled_by(stretch_size, i => strength(tower.wheels, stretch.start + i))
}

fn pairs_alike(sounds: [List<Int>]) -> List<(Int, Int)> {
  claim lists_the_pairs_alike(result, sounds)

  var pairs = List<(Int, Int)>()
  for later in 0..sounds.size {
    spec before = pairs
    for earlier in 0..later {
      invariant every pair in before { pairs.has(pair) }

      invariant every done in 0..earlier {
        sounds[done] != sounds[later] or pairs.has((done, later))
      }

      if sounds[earlier] == sounds[later] { pairs.push((earlier, later)) }
    }
  }

  pairs
}
