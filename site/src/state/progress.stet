// How far the player has narrowed down the wheels. Counting can take most of a second, so every
// view shares this one count.
import ../rules/suspects { count_suspects }
import ./session

pub const most_suspects = 99

pub live is_notebook_empty = session.game.stretches.is_empty() and not session.game.level.is_slow()

// The page gives no count before there's a log or a stretch, or after the end.
pub live suspects: Int? = if @is_notebook_empty or session.game.is_over() {
  none
} else {
  count_suspects(session.game.level, session.game.clues(), most_suspects + 1)
}

pub live has_heard_enough = @suspects == 1

pub live could_listening_help = session.game.can_hear_more() and not @has_heard_enough
