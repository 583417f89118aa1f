import ./tower { meeting_on }

// It has four candles and a par of two. Midnight is beat 100, and comes again on beat 205.
fn chapel(heard: [Beat] = []) -> Game {
  var game = Game(:chapel, Tower.of(meeting_on(100, [3, 5, 7])) else panic("it's a tower"))
  for start in heard { _ = game.listen(Stretch { start }) }
  game
}

test "a stretch costs a candle only if it has a new beat" {
  var game = chapel(heard: [1, 13])
  expect game.listen(Stretch { start: each(1, 7, 13) }) == :replay and game.candles_left() == 2
  expect game.listen(Stretch { start: 14 }) == :fresh and game.candles_left() == 1
  expect game.first_unheard_beat() == 26
}

test "with no candles left, only replays are allowed" {
  var game = chapel(heard: [1, 50, 500, 999_999_999_999])
  expect game.listen(Stretch { start: 2 }) == :refused
  expect game.listen(Stretch { start: 999_999_999_999 }) == :replay
  expect game.call(100) == :midnight
}

test "a later full strike isn't midnight" {
  var game = chapel()
  expect game.call(205) == :wrong
  expect game.clues() == [Clue { beat: 205, strength: 3, is_miss: true }]
}

test "a call that's known to be wrong is spared" {
  var game = chapel(heard: [94])
  expect game.call(61) == :wrong
  expect game.call(each(60, 61, 99)) == :spared and game.calls_left() == 2
  expect game.call(100) == :midnight
}

test "a full strike that was heard costs a call, since it might have been the first" {
  var game = chapel(heard: [200])
  expect game.call(205) == :wrong and game.calls_left() == 2
}

test "the third wrong call ends the game" {
  var game = chapel()
  for beat in [70, 80, 90] { expect game.call(beat) == :wrong }
  expect game.call(100) == :too_late and game.stars() == 0
}

test "a wrong call and going over par each lose a star" {
  (heard, calls, stars) = each((2, 1, 3), (3, 1, 2), (2, 2, 2), (3, 3, 1))
  starts: List<Beat> = [1, 13, 25]
  var game = chapel(heard: starts[..heard])
  for miss in reverse 0..calls { _ = game.call(100 + miss) }
  game.give_up()
  expect game.stars() == stars and not game.gave_up
}
