import ./bench { bench_with }
import ./tower { meeting_on }

test "a rival's strike explains one of the tower's, or else is extra" {
  bench = bench_with(meeting_on(9, [4, 6]))
  expect marks_for(bench, Clue { beat: 9, strength: 3 })
    == [:explained(0, 4), :explained(1, 6), :unexplained]
  expect marks_for(bench, Clue { beat: 9, strength: 1 }) == [:explained(0, 4), :extra(1, 6)]
  expect marks_for(bench, Clue { beat: 2, strength: 0 }) == []
}

test "a strike too many on one beat doesn't make up for one too few on another" {
  clues = [Clue { beat: 9, strength: 0 }, Clue { beat: 10, strength: 2 }]
  expect tally(bench_with(meeting_on(9, [4, 6])), clues) == Tally { unexplained: 2, extra: 2 }
}
