// Every test that measures the page, to see that it fits the screen and that nothing jumps.
import json
import random
import test_tabs { BoundingBox, BrowserTab, css, open_blank_tab, open_tab }
import ./helpers {
  SilentSpeaker, build, call_midnight, cell, listen, open_with, text_of, write_save,
}
import ./rules/bench { Rival }
import ./rules/level { Level }
import ./rules/puzzle { Puzzle }
import ./rules/stretch { last_beat }
import ./rules/wheel { Wheel }
import ./sound/speaker { Speaker }

with test_tabs, Speaker = SilentSpeaker {}

test "the largest tower fits a phone, a tablet and a small laptop" {
  set_time_limit(300s)
  tab = open_tab("/?tower=cathedral-1")
  tab.resize(each(340, 870, 1170), 800)
  listen(tab, 999_999_999_000)
  build(tab, 1, 31, 22)
  expect not tab.overflows_horizontally(css("html, .panel"))
  call_midnight(tab, 1_924_502)
  expect not tab.overflows_horizontally(css("html, .panel"))
}

test "seven levels, a full log and a wheel of 99 fit a phone and a laptop" {
  set_time_limit(300s)
  tab = open_with("observatory-7", [999_999_999_000], [(40, 10), (41, 6), (42, 2), (99, 20)])
  expect tab.count(css(".log .beat")) == 19
  for width in [340, 390, 720, 870, 1170, 1366] {
    tab.resize(width, 800)
    expect not tab.overflows_horizontally(css("html, .panel, nav, nav a, .log .beat"))
    tools = tab.bounding_box(css(".tools"))
    for link in tab.bounding_boxes(css("nav a")) {
      expect link.x + link.width <= tools.x or link.y >= tools.y + tools.height
    }

    // Aiming mustn't move the log.
    tab.type("From beat", "")
    top = tab.bounding_box(css(".log")).y - tab.bounding_box(css("main")).y
    tab.type("From beat", "121")
    expect tab.bounding_box(css(".log")).y - tab.bounding_box(css("main")).y == top
  }
}

test "the longest numbers elsewhere fit the narrowest phone, before the end and after it" {
  set_time_limit(300s)
  tab = open_with(each("cathedral-1", "observatory-2"), [999_999_999_999], [])
  tab.resize(320, 800)
  tab.click("Add wheel 1")
  for i in 0..3 {
    call_midnight(tab, 999_999_999_990 - i)
    expect not tab.overflows_horizontally(css("html, .panel, .panel header, .miss"))
  }

  expect tab.count(css(".ending .miss")) == 3
}

test "no words stick out above or below their panel" {
  set_time_limit(300s)
  tab = open_with("cathedral-1", [1], [(31, 22)])
  call_midnight(tab, 100)
  for width in [320, 340, 390, 870] {
    tab.resize(width, 800)
    expect not tab.overflows_horizontally(css("html"))
    for title in ["listening", "bench", "calls"] {
      selector = "[aria-labelledby={title}-title]"
      panel = tab.bounding_box(css(selector))
      for words in tab.bounding_boxes(css("{selector} :is(h3, h4, p, label, button)")) {
        expect panel.y <= words.y and words.y + words.height <= panel.y + panel.height
      }
    }
  }
}

test "the notebook's longest sentence fits beside Undo, and doesn't move the beats" {
  set_time_limit(300s)
  tab = open_with("gatehouse-4", [1], [(8, 5)])
  tab.resize(each(340, 870), 800)
  room = tab.bounding_box(css(".calipers-line")).height
  for beat in [3, 8] { tab.click(cell(beat)) }
  expect text_of(tab, ".calipers").contains("on beat 13") and tab.is_visible("Undo")
  expect tab.bounding_box(css(".calipers")).height <= room
  expect tab.bounding_box(css(".calipers-line")).height == room
}

// The crank.

fn is_inside(inner: BoundingBox, outer: BoundingBox) -> Bool {
  outer.x <= inner.x
    and inner.x + inner.width <= outer.x + outer.width
    and outer.y <= inner.y
    and inner.y + inner.height <= outer.y + outer.height
}

fn expect_crank_to_fit(tab: BrowserTab) {
  expect not tab.overflows_horizontally(css("html, .panel, .crank, .crank :is(p, button)"))
  crank = tab.bounding_box(css(".crank"))
  for part in tab.bounding_boxes(css(".crank *")) { expect is_inside(part, crank) }
}

const phones = [320, 360, 390]

test "an observatory's latched wheels leave the crank in its box, on a phone" {
  set_time_limit(300s)
  tab = open_with("observatory-2", [], [(53, 28), (59, 38), (83, 34), (92, 3)])
  tab.focus("Mute")
  for _ in 0..4 {
    for key in ["n", "l"] { tab.press(key) }
  }

  expect text_of(tab, ".position b, .forward") == "19,172,619 | Crank +23,877,772"
  for width in phones {
    tab.resize(width, 800)
    expect_crank_to_fit(tab)
  }
}

test "the longest stride leaves the crank in its box, on a phone, as the beat passes a billion" {
  set_time_limit(300s)
  tab = open_with("cathedral-1", [], [(23, 1), (25, 1), (27, 1), (28, 1), (29, 1), (31, 1)])
  tab.press_in("Mute", "l")
  for beat in ["1", "390,795,301", "781,590,601", "1,172,385,901"] {
    expect text_of(tab, ".position b") == beat
    for width in phones {
      tab.resize(width, 800)
      expect_crank_to_fit(tab)
    }

    tab.click("Crank +390,795,300")
  }
}

// Nobody could crank to the far beats by hand, so this saves a bench that's already there. All its
// wheels are striking.
fn set_bench(tab: BrowserTab, level: Level, laps: [Int], latched: Int, beat: Size) {
  rivals = List.filled_by(laps.size, i => Rival {
    wheel: Wheel.through(beat, laps[i]),
    is_latched: i < latched,
  })

  bench = `{"axles":` + json.encode(rivals) + `,"beat":` + "{beat}}"
  visit = `{"puzzle":` + json.encode(Puzzle { level, number: 1 }) + `,"bench":` + bench + "}"
  write_save(tab, `{"visits":[` + visit + "]}")
  expect text_of(tab, ".position b") == beat.with_commas()
}

// These are measured from the crank, since a click may scroll the page.
fn button_boxes(tab: BrowserTab) -> List<BoundingBox> {
  crank = tab.bounding_box(css(".crank"))
  buttons = tab.bounding_boxes(css(".crank button"))
  buttons.map(box => BoundingBox { ..box, x: box.x - crank.x, y: box.y - crank.y })
}

test "the crank's reading fits a phone, and its buttons stay put as it changes" {
  set_time_limit(300s)
  tab = open_with("cathedral-1", [2], List.filled(6, (12, 2)))
  for width in [320, 390, 1366] {
    tab.resize(width, 800)
    tab.click("Rewind")
    expect text_of(tab, ".position, .reading")
      == "Bench at beat 1 | Tower: not heard yet. Bench: silent."
    places = button_boxes(tab)
    for button in ["Next strike", "Crank +1", "Next strike"] {
      tab.click(button)
      expect button_boxes(tab) == places
      expect not tab.overflows_horizontally(css("html, .panel, .crank, .reading"))
    }

    // No reading is longer than this one.
    expect text_of(tab, ".position, .reading")
      == "Bench at beat 14 | Tower: not heard yet. Bench: 6 strikes."
  }
}

test "on any bench, beat and screen, the crank is in its box, and its buttons are in one place" {
  set_time_limit(300s)

  // No laps of these levels make longer strides.
  (level, laps) =
    each((Level.cathedral, [31, 29, 28, 27, 25, 23][..]), (Level.observatory, [99, 98, 97, 95][..]))
  has_touch = each(true, false)
  var rng = random.new(Int(level) * 2 + if has_touch { 1 } else { 0 })
  tab = open_blank_tab()
  if has_touch { tab.add_touch_screen() }
  tab.visit("/?tower={level.name}-1")
  for width in [320, rng.between(321, 359), 360, 390, rng.between(391, 859), 860, 1366] {
    tab.resize(width, 800)
    set_bench(tab, level, laps, 0, 1)
    places = button_boxes(tab)
    drawn = (rng.between(1, laps.size), rng.between(1, 10.pow(rng.between(3, 11))))
    for (latched, beat) in [drawn, (laps.size, last_beat)] {
      set_bench(tab, level, laps, latched, beat)
      expect_crank_to_fit(tab)
      expect button_boxes(tab) == places
    }
  }
}
