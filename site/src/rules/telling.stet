// Finds where to listen so as to tell some towers apart, whichever of them is the true one.
import ./stretch { Stretch, stretch_size }
import ./tower { Tower }
import ./wheel { strength }

// No two of these towers sound alike in all of these stretches.
pub spec fn tell_apart(stretches: [Stretch], towers: [Tower]) -> Bool {
  every later in 0..towers.size {
    every earlier in 0..later {
      any stretch in stretches { differ_in(stretch, towers[earlier], towers[later]) }
    }
  }
}

spec fn differ_in(stretch: Stretch, a: Tower, b: Tower) -> Bool {
  any beat in stretch.start..stretch.start + 12 {
    strength(a.wheels, beat) != strength(b.wheels, beat)
  }
}

// The stretches that begin soon after a log. A tower is dealt only if two of these are enough, so
// changing them would change what's dealt.
pub fn stretches_after(log_size: Size) -> List<Stretch> {
  List.filled_by(240, i => Stretch { start: log_size + 1 + i })
}

// One of the choices that tells the towers apart, or failing that two.
pub fn telling_stretches(towers: [Tower], choices: [Stretch]) -> List<Stretch>? {
  claim if result is some(stretches) { 1 <= stretches.size <= 2 and tell_apart(stretches, towers) }

  // There's a luck-free way within the choices just if this finds one.
  claim (result is none) == every first in choices {
    every second in choices { not tell_apart([first, second], towers) }
  }

  sounds = choices.map(stretch => towers.map(tower => sound_of(tower, stretch)))
  mixups = sounds.map(heard => pairs_alike(heard))
  if mixups.find_where(pairs => pairs.is_empty()) is some(only) { return [choices[only]] }
  for second in 0..choices.size {
    for first in 0..second {
      if mixups[first].all(((a, b)) => sounds[second][a] != sounds[second][b]) {
        return [choices[first], choices[second]]
      }
    }
  }

  none
}

fn sound_of(tower: Tower, stretch: Stretch) -> List<Int> {
  List.filled_by(stretch_size, i => strength(tower.wheels, stretch.start + i))
}

// The positions of each two sounds that are the same.
fn pairs_alike(sounds: [List<Int>]) -> List<(Int, Int)> {
  var pairs = List<(Int, Int)>()
  for later in 0..sounds.size {
    for earlier in 0..later {
      if sounds[earlier] == sounds[later] { pairs.push((earlier, later)) }
    }
  }

  pairs
}
