// Which beats are replayed from the keeper's log, and by the keys.
import ./game { Game }
import ./level { Level, slow_log_size }
import ./stretch { Stretch, stretch_size }

// The twelve beats from here are the log's last.
pub const last_log_start = slow_log_size - stretch_size + 1

claim last_log_start == 109

pub type LogStart = Int where 1 <= it <= last_log_start

// Where a stretch starts in the log, if the tower has one and the whole stretch is in it.
pub fn log_start_of(level: Level, stretch: Stretch) -> LogStart? {
  claim (result is not none) == (stretch.last() <= level.log_size)
  claim if result is some(start) { start == stretch.start }

  if level.is_slow() { LogStart.of(stretch.start) } else { none }
}

// Wherever it starts, and even after the end, a replay of the log is free and plays what's noted
// there.
pub proof fn the_log_replays_as_noted(game: Game, start: LogStart) {
  require game.level.is_slow()

  spec played = game.clues_in(Stretch { start })
  claim game.is_free(Stretch { start }) and played.size == 12
  claim every i, clue in played { clue == game.log()[start - 1 + i] }
}

pub fn stretch_for_the_keys(game: Game, log_start: LogStart) -> Stretch? {
  claim if not game.stretches.is_empty() { result == game.stretches.last() }
  claim if game.stretches.is_empty() and game.level.is_slow() { result?.start == log_start }

  // A key never plays a beat that hasn't been heard.
  claim if result is some(stretch) { game.is_free(stretch) }

  if game.stretches.is_empty() and game.level.is_slow() { return Stretch { start: log_start } }
  game.stretches.last()
}
