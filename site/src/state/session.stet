// The puzzle that's open, and the player's moves in it.
import router
import ../rules/bench { Bench }
import ../rules/game { Game }
import ../rules/puzzle { Puzzle }
import ../rules/wheel { Wheel }

pub live puzzle = Puzzle.from_code(router.query("tower") else "")
  else Puzzle { level: :gatehouse, number: 1 }

pub var game = Game(@puzzle.level, @puzzle.deal())
pub var bench = Bench(@puzzle.level.wheel_count)

pub fn change_game<R: Owned>(change: fn(edit Game) -> R) -> R { change(edit @game) }

pub fn change_bench(change: fn(edit Bench)) { change(edit @bench) }

pub fn mount(axle: Size, wheel: Wheel) { change_bench(bench => bench.mount(axle, wheel)) }
