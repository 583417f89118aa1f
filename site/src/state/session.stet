// The puzzle that's open. Its game and its bench are read from the saved journal, so every change
// is saved, and two tabs can't disagree.
import router
import storage
import ../rules/bench { Bench }
import ../rules/game { Game }
import ../rules/journal { Journal, Visit }
import ../rules/puzzle { Puzzle }
import ../rules/reading { Reading }
import ../rules/wheel { Wheel }

live saved = storage.slot("chime-tower-journal", Journal {}, from_text: Journal.from_text)
pub live journal = @saved.value

// This is read just once, or a move in another tab would take this one to that tab's tower.
var left_off_at = @journal.latest_puzzle()

pub live puzzle = Puzzle.from_code(router.query("tower") else "") else @left_off_at
live tower = @puzzle.deal()
live visit = @journal.visit_to(@puzzle)
pub live game = @visit.resume(@tower)
pub live bench = @visit.bench
pub live reading = Reading.at_the_crank(@game, @bench)

// A move is made on the newest save, which this tab may not have heard of yet.
pub fn change_game<R: Owned>(change: pure fn(edit Game) -> R) -> R {
  (open, dealt) = (@puzzle, @tower)
  @saved.change(it => {
    newest = it.visit_to(open)
    var changed = newest.resume(dealt)
    answer = change(edit changed)
    it.write(Visit.of(open, changed, newest.bench))
    answer
  })
}

// A move is meant for the bench that's shown, so it's dropped if another tab has changed that.
pub fn change_bench(change: pure fn(edit Bench)) {
  (open, shown) = (@puzzle, @bench)
  @saved.change(it => {
    newest = it.visit_to(open)
    if newest.bench != shown { return }
    var changed = copy newest.bench
    change(edit changed)
    it.write(Visit { ..newest, bench: changed })
  })
}

pub fn mount(axle: Size, wheel: Wheel) { change_bench(bench => bench.mount(axle, wheel)) }
