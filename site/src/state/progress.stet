// How far the player has narrowed down the wheels. Counting can take most of a second, so every
// view shares this one count.
import ../rules/suspects { count_suspects }
import ./session

pub const most_suspects = 99

// The page gives no count before the first stretch, or after the end.
pub live suspects: Int? = if session.game.stretches.is_empty() or session.game.is_over() {
  none
} else {
  count_suspects(session.game.level, session.game.clues(), most_suspects + 1)
}

pub live has_heard_enough = @suspects == 1
