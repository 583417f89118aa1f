// The moves that both change the game and make a sound.
import ../rules/bench { Bench }
import ../rules/game { Hearing }
import ../rules/stretch { Stretch }
import ../rules/wheel { strength }
import ./playback
import ./session

pub fn listen(stretch: Stretch) -> Hearing {
  hearing = session.listen(stretch)
  match hearing {
    :fresh => playback.play(:first_hearing, stretch)
    :replay => playback.play(:tower, stretch)
    :refused => {}
  }

  hearing
}

pub fn crank(turn: fn(edit Bench)) {
  session.change_bench(turn)
  playback.strike(:bench, strength(session.bench.wheels(), session.bench.beat))
}
