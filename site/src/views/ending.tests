import test_tabs { BrowserTab, css, open_tab }
import ../helpers { SilentSpeaker, call_midnight, listen, open_chapel, open_lighthouse, text_of }
import ../rules/puzzle { Puzzle }
import ../rules/solver { solutions, sounds_in }
import ../sound/speaker { Speaker }

with test_tabs, Speaker = SilentSpeaker {}

fn give_up(tab: BrowserTab) {
  for button in ["Give up", "Show the wheels"] { tab.click(button) }
}

// Two of the six sets strike on 146, and differ first on 156. So no earlier stretch would do.
const lesson_learned =
  "Listening to beats 145–156 would have told apart all 6 sets of wheels that fit the log."

test "however a slow tower ends, and not before, the page says where to have listened" {
  tab = open_lighthouse()
  way = each("gave up", "won", "lost")
  if way == "won" {
    for start in [121, 133, 145] { listen(tab, start) }
  } else if way == "lost" {
    for beat in [146, 500] { call_midnight(tab, beat) }
  }

  expect not tab.screen().contains("told apart")
  if way == "gave up" {
    give_up(tab)
  } else {
    call_midnight(tab, if way == "won" { 158_766 } else { 501 })
  }

  expect text_of(tab, ".hindsight") == lesson_learned
  tab.reload()
  expect text_of(tab, ".hindsight") == lesson_learned
}

test "the stretches that the ending names do tell apart every set that fits the log" {
  set_time_limit(120s)
  puzzle = Puzzle { level: each(Level.lighthouse, :observatory), number: each(1, 2, 3, 4, 999_999) }
  tab = open_tab("/?tower={puzzle.code()}")
  give_up(tab)
  said = text_of(tab, ".hindsight")
  spans = said.split(' ').list().filter(word => word.contains("–"))
  starts = spans.filter_map(span => span.cut_text("–").0.to_int())
  expect 1 <= starts.size <= 2

  sets = solutions(puzzle.level, puzzle.deal().hear_up_to(120))
  expect Set.of(sets.map(wheels => sounds_in(wheels, starts))).size == sets.size
  expect said.contains(" all {sets.size} sets ")
}

test "a tower with no log ends without such advice" {
  tab = open_chapel()
  give_up(tab)
  expect tab.count(css(".ending")) == 1 and tab.count(css(".hindsight")) == 0
}
