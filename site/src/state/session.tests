import json
import random
import test_tabs { BrowserTab, css, open_blank_tab, open_tab }
import ../helpers {
  SilentSpeaker, build, call_midnight, cell, listen, miss_what_was_saved, open_chapel, open_with,
  read_save, text_of, write_save,
}
import ../rules/level { Level }
import ../rules/stretch { Stretch }
import ../sound/speaker { Speaker }

with test_tabs, Speaker = SilentSpeaker {}

test "coming back finds the tower, the notebook, the bench and the calls as they were left" {
  tab = open_chapel()
  call_midnight(tab, 89)
  listen(tab, 85)
  build(tab, 2, 9, 1)
  tab.click("Latch wheel 2")
  tab.click("Crank +9")
  tab.visit("/")
  expect text_of(tab, "h2, .candles, .stretch h4, .position, .forward, .calls")
    == "Chapel No. 1 | 3 candles left | Beats 85–96 | Bench at beat 10 | Crank +9 | 2 calls left"
}

const earlier_save =
  `{"visits":[{"puzzle":{"level":"gatehouse","number":1},"bench":{"axles":[null,null],"beat":1},`
    + `"stretches":[],"calls":[74],"gave_up":false,"stars":3},`
    + `{"puzzle":{"level":"chapel","number":7},`
    + `"bench":{"axles":[null,{"wheel":{"lap":9,"first":1},"is_latched":true},null],"beat":10},`
    + `"stretches":[{"start":85}],"calls":[98],"gave_up":false,"stars":0}]}`

test "a save that a player already has opens as the same games" {
  tab = open_blank_tab()
  write_save(tab, earlier_save)
  tab.visit("/")
  expect text_of(tab, "nav .stars, h2, .stretch h4, .position, .forward")
    == "★ 3 | Chapel No. 7 | Beats 85–96 | Bench at beat 10 | Crank +9"
  expect text_of(tab, ".miss") == "On beat 98, 2 of the 3 wheels struck."
  tab.visit("/?tower=gatehouse-1")
  expect text_of(tab, ".ending h3") == "Midnight, on beat 74!"
}

test "a saved call stays paid for, even if it would be spared today" {
  tab = open_chapel()
  call_midnight(tab, 635)
  text = read_save(tab) else panic("nothing was saved")
  write_save(tab, text.replace("[635]", "[635,1097]"))
  tab.reload()
  expect text_of(tab, ".calls") == "1 call left" and tab.count(css(".miss")) == 2
}

test "a tower starts afresh if its saved bench is one that no play could leave" {
  tab = open_tab("/")
  build(tab, 1, 9, 1)
  tab.click("Latch wheel 1")
  text = read_save(tab) else panic("nothing was saved")
  (good, bad) = each((`"lap":9`, `"lap":0`), (`"beat":1`, `"beat":2`), ("gatehouse", "abbey"))
  write_save(tab, text.replace(good, bad))
  tab.reload()
  expect tab.is_visible("Add wheel 1")
}

test "a damaged record doesn't cost the other towers their games" {
  tab = open_blank_tab()
  write_save(tab, earlier_save.replace(`"lap":9`, `"lap":0`))
  tab.visit("/?tower=chapel-7")
  listen(tab, 1)
  tab.reload()
  expect text_of(tab, "nav .stars, .stretch h4") == "★ 3 | Beats 1–12"
}

test "a save that can't be read starts every tower afresh, with no message, and its text is kept" {
  tab = open_chapel()
  call_midnight(tab, 173)
  expect text_of(tab, "nav .stars") == "★ 3"
  text = read_save(tab) else panic("nothing was saved")
  cut = text[..text.size - 2]
  write_save(tab, cut)
  tab.reload()
  expect text_of(tab, ".candles, .calls") == "4 candles left | 3 calls left"
  expect tab.count(css("nav .stars, .toast")) == 0

  listen(tab, 1)
  tab.reload()
  expect text_of(tab, ".candles") == "3 candles left"
  expect read_save(tab) != cut
  expect tab.stored_keys(:local).any(key => tab.stored(:local, key) == cut)
}

fn drawn_visit(level: Level, edit rng: random.Rng) -> Visit {
  var built = Bench(level.wheel_count)
  built.mount(rng.below(level.wheel_count), Wheel { lap: rng.between(5, 14), first: 1 })
  built.latch_all_striking()
  Visit {
    puzzle: Puzzle { level, number: rng.between(2, 999_999) },
    bench: built,
    stretches: [Stretch { start: rng.between(1, 500) }],
    calls: [rng.between(61, 500)],
  }
}

// Puts junk in place of one field's value, which moves to a field that nothing reads.
fn damaged(record: Str, edit rng: random.Rng) -> Text {
  pieces = record.split(':').list()
  at = rng.between(1, pieces.size - 1)
  junk = ["-1", "1e30", `"barn"`, "[7.5]"][rng.below(4)]
  pieces[..at].join(":") + ":{junk}," + `"was":` + pieces[at..].join(":")
}

test "whatever is damaged in a record, the others are kept exactly, and so is the old text" {
  var rng = random.new(each(1..=40))
  var visits = Level.all.map(level => drawn_visit(level, edit rng))
  var records = visits.map(visit => json.encode(visit))
  at = rng.below(visits.size)
  records[at] = damaged(records[at], edit rng)
  _ = visits.remove(at)
  text = `{"visits":[` + records.join(",") + "]}"

  tab = open_blank_tab()
  write_save(tab, text)
  tab.visit("/?tower=chapel-1")
  for number in [1, 2] { tab.click("Add wheel {number}") }
  kept = json.decode<Journal>(read_save(tab) else "").visits
  expect kept.size == visits.size + 1 and kept.starts_with(visits)
  expect tab.stored_keys(:local).any(key => tab.stored(:local, key) == text)
}

test "two tabs on one tower share its candles, and a tab on another keeps its own" {
  gatehouse = open_tab("/")
  first = open_chapel()
  second = open_chapel()
  first.click("Listen")
  gatehouse.click("Listen")
  listen(second, 50)
  expect text_of(first, ".candles, .stretch h4") == "2 candles left | Beats 1–12 | Beats 50–61"
  expect text_of(gatehouse, "h2, .candles") == "Gatehouse No. 1 | 3 candles left"
}

test "a save keeps other towers' games, even those that this tab hasn't heard of" {
  tab = open_chapel()
  other = open_tab("/?tower=chapel-2", browser: "other")
  listen(other, 30)
  other.visit("/?tower=gatehouse-1")
  call_midnight(other, 74)
  miss_what_was_saved(tab, other)

  listen(tab, 1)
  tab.visit("/?tower=chapel-2")
  expect text_of(tab, "nav .stars, .stretch h4") == "★ 3 | Beats 30–41"
}

test "a move in a tab that missed a save doesn't give back a candle or a call" {
  tab = open_chapel()
  other = open_tab("/?tower=chapel-1", browser: "other")
  listen(other, 30)
  call_midnight(other, 89)
  miss_what_was_saved(tab, other)

  (move, left) = each(
    ("Add wheel 1", "3 candles left | Beats 30–41 | 2 calls left"),
    ("Listen", "2 candles left | Beats 1–12 | Beats 30–41 | 2 calls left"),
  )
  tab.click(move)
  tab.reload()
  expect text_of(tab, ".candles, .stretch h4, .calls") == left
}

test "a wheel that's added in a tab that missed a save doesn't replace one that it hasn't seen" {
  tab = open_chapel()
  other = open_tab("/?tower=chapel-1", browser: "other")
  build(other, 1, 11, 8)
  miss_what_was_saved(tab, other)
  tab.click("Add wheel 1")
  expect tab.value("Lap of wheel 1") == "11" and tab.value("First strike of wheel 1") == "8"
}

test "any move on a bench that's out of date only brings it up to date" {
  tab = open_with("chapel-1", [1], [(4, 2)])
  tab.click("Crank +1")
  for beat in [5, 11, 8] { tab.click(cell(beat)) }
  other = open_tab("/?tower=chapel-1", browser: "other")
  listen(other, 1)
  for number in 1..=3 { build(other, number, 10 + number, 1) }
  miss_what_was_saved(tab, other)

  moves: List<Text> = [
    "Add wheel 3", cell(11), "Undo", "Remove wheel 1", "Lap of wheel 1, one more",
    "First strike of wheel 2, one less", "Latch wheel 1", "Crank +1", "Next strike",
  ]
  tab.click(moves[each(0..9)])
  expect read_save(tab) == read_save(other)
  expect text_of(tab, ".axles .lap") == "11 | 12 | 13"
  tab.click("Remove wheel 2")
  expect text_of(tab, ".axles .lap") == "11 | 13"
}

test "the bench can be used when nothing more can be saved" {
  tab = open_with("chapel-1", [], [(6, 5)])
  tab.set_storage_full(true)
  build(tab, 2, 11, 8)
  for _ in 0..2 { tab.click("Crank +1") }
  expect text_of(tab, ".axles .lap, .position") == "6 | 11 | Bench at beat 3"
}

test "the game can be played when nothing can be saved" {
  tab = open_chapel()
  tab.set_storage_full(true)
  for start in [1, 13] { listen(tab, start) }
  call_midnight(tab, 173)
  expect text_of(tab, ".candles") == "2 candles left" and tab.count(css(".earned")) == 3
}
