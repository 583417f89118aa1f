// Which twelve beats of the keeper's log are replayed.
import ../rules/replay { LogStart, log_start_of }
import ../rules/stretch { Stretch }
import ./session

pub var start: LogStart = 1

pub fn choose(start: LogStart) { @start = start }

// Listening within the log chooses those beats too.
pub fn follow(heard: Stretch) {
  if log_start_of(session.game.level, heard) is some(start) { choose(start) }
}
