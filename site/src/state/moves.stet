// The moves that both change the game and make a sound.
import ../rules/bench { Bench }
import ../rules/game { Hearing, Verdict }
import ../rules/stretch { Beat, Stretch }
import ../sound/score
import ./log_cue
import ./playback
import ./session

pub fn listen(stretch: Stretch) -> Hearing {
  hearing = session.change_game(game => game.listen(stretch))
  log_cue.follow(stretch)
  match hearing {
    :fresh => playback.play(:first_hearing, stretch)
    :replay => playback.play(:tower, stretch)
    :refused => {}
  }

  hearing
}

pub fn crank(turn: pure fn(edit Bench)) {
  session.change_bench(turn)
  playback.strike(score.of_reading(session.reading))
}

pub fn crank_to_next_strike() {
  if session.bench.next_strike() is not none { crank(bench => bench.turn_to_next_strike()) }
}

pub fn call(beat: Beat) -> Verdict {
  verdict = session.change_game(game => game.call(beat))
  if verdict == :wrong {
    strength = session.game.known_strength(beat) else panic("it was just called")
    playback.strike(score.solo(:tower, [strength]))
  }

  // The ending's chimes would cut off a wrong call, so they let it ring first.
  if session.game.is_over() {
    show_ending(if verdict == :wrong { 1s } else { 0s })
  }

  verdict
}

pub fn give_up() {
  session.change_game(game => game.give_up())
  show_ending(0s)
}

fn show_ending(chimes_after: Duration) {
  playback.play_finale(delay: chimes_after)
  Window.focus("ending")
}
