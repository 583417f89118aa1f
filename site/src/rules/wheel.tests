const three = Wheel { lap: 3, first: 2 }
const five = Wheel { lap: 5, first: 3 }
const seven = Wheel { lap: 7, first: 2 }

test "a beat is as strong as the number of wheels that strike on it" {
  strengths = List.filled_by(12, i => strength([three, five, seven], i + 1))
  expect strengths == [0, 2, 1, 0, 1, 0, 0, 2, 1, 0, 1, 0]
}

test "a wheel is wound back from any of its strikes to its first" {
  expect Wheel.through(23, 5) == five
  expect Wheel.through(20, 5) == Wheel { lap: 5, first: 5 }
}

test "Sunzi's three wheels first meet on beat 23, and then every 105 beats" {
  expect unison([three, five, seven]) == Wheel { lap: 105, first: 23 }
}

test "laps with a common factor meet sooner than their product, or never" {
  four = Wheel { lap: 4, first: 1 }
  expect unison([four, Wheel { lap: 6, first: 3 }]) == Wheel { lap: 12, first: 9 }
  expect unison([four, Wheel { lap: 6, first: 2 }]) is none
}

type Small = Int where 1 <= it <= 9

test "the unison agrees with trying every beat" (
  a: (Small, Small),
  b: (Small, Small),
  c: (Small, Small),
) {
  wheels = [a, b, c].map(((beat, lap)) => Wheel.through(beat, lap))
  together = List.filled_by(1100, i => i + 1).filter(beat => strength(wheels, beat) == 3)
  match together[..] {
    [first, second, ..] => expect unison(wheels) == Wheel { lap: second - first, first }
    else => expect unison(wheels) is none
  }
}
