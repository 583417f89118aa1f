// The puzzle that's open. Its game and its bench are read from the saved journal, so every change
// is saved, and two tabs can't disagree.
import router
import storage
import ../rules/bench { Bench }
import ../rules/game { Game }
import ../rules/journal { Journal, Visit }
import ../rules/puzzle { Puzzle }
import ../rules/wheel { Wheel }

live saved = storage.slot("chime-tower-journal", Journal {})
pub live journal = @saved.value

// This is read just once, or a move in another tab would take this one to that tab's tower.
var left_off_at = @journal.latest_puzzle()

pub live puzzle = Puzzle.from_code(router.query("tower") else "") else @left_off_at
live tower = @puzzle.deal()
live visit = @journal.visit_to(@puzzle)
pub live game = @visit.resume(@tower)
pub live bench = @visit.bench

pub fn change_game<R: Owned>(change: fn(edit Game) -> R) -> R {
  var changed = copy @game
  answer = change(edit changed)
  save(Visit.of(@puzzle, changed, @bench))
  answer
}

pub fn change_bench(change: fn(edit Bench)) {
  var changed = copy @bench
  change(edit changed)
  save(Visit.of(@puzzle, @game, changed))
}

pub fn mount(axle: Size, wheel: Wheel) { change_bench(bench => bench.mount(axle, wheel)) }

fn save(changed: Visit) { @saved.change(it => it.write(changed)) }
