// The puzzle that's open, and the player's moves in it.
import router
import ../rules/game { Game, Hearing }
import ../rules/puzzle { Puzzle }
import ../rules/stretch { Stretch }

pub live puzzle = Puzzle.from_code(router.query("tower") else "")
  else Puzzle { level: :gatehouse, number: 1 }

pub var game = Game(@puzzle.level, @puzzle.deal())

pub fn listen(stretch: Stretch) -> Hearing { @game.listen(stretch) }
