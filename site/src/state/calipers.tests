import test_tabs { BrowserTab, css }
import ../helpers { SilentSpeaker, cell, listen, open_chapel, open_with, text_of }
import ../sound/speaker { Speaker }

with test_tabs, Speaker = SilentSpeaker {}

fn after_two_stretches() -> BrowserTab {
  tab = open_chapel()
  for start in [1, 13] { listen(tab, start) }
  tab
}

test "picking two beats, in either order, builds the wheel between them" {
  tab = after_two_stretches()
  for beat in each([11, 17], [23, 17]) { tab.click(cell(beat)) }
  expect tab.value("Lap of wheel 1") == "6" and tab.value("First strike of wheel 1") == "5"
  expect tab.name_of(cell(5)) == "Beat 5: 2 strikes, 1 unexplained"
  expect tab.count(css(".beat[aria-pressed=true]")) == 0
}

test "pointing at a second beat shows where that wheel would fit and clash" {
  tab = after_two_stretches()
  tab.click(cell(5))
  tab.hover(cell(8))
  expect text_of(tab, ".calipers") == "That's a lap of 3."
  expect text_of(tab, ".fits") == "5 | 8 | 11 | 17 | 23"
  expect text_of(tab, ".clashes") == "2 | 14 | 20"
}

test "a lap that's out of range is explained, and the first pick is kept" {
  tab = after_two_stretches()
  for beat in [5, 20] { tab.click(cell(beat)) }
  expect text_of(tab, ".calipers") == "A lap here is from 3 to 14 beats, not 15."
  tab.click(cell(19))
  expect tab.value("Lap of wheel 1") == "14"
}

test "Escape, or the same beat again, drops the pick" {
  tab = after_two_stretches()
  tab.click(cell(5))
  if each(true, false) { tab.press("escape") } else { tab.click(cell(5)) }
  tab.click(cell(11))
  expect tab.is_visible("Add wheel 1")
  expect text_of(tab, ".calipers") == "From beat 11, pick the wheel's next strike."
}

test "picking two beats leaves a full bench as it is" {
  tab = after_two_stretches()
  for beat in [5, 11, 5, 19, 8, 19, 8, 11] { tab.click(cell(beat)) }
  expect text_of(tab, ".agreement") == "Matched | Matched"
  expect text_of(tab, ".calipers").starts_with("Your wheels explain every bell.")
  tab.click("Lap of wheel 1, one more")
  expect text_of(tab, ".calipers") == "The bench is full. Remove a wheel to try another."
}

test "a wheel can be built from the keyboard" {
  tab = after_two_stretches()
  tab.focus(cell(1))
  for key in ["end", "left", "enter", "left", "left", "left", "enter"] { tab.press(key) }
  expect tab.value("Lap of wheel 1") == "3" and tab.value("First strike of wheel 1") == "2"
}

test "the keyboard builds a wheel from the log, a stretch or one of each" {
  tab = open_with("lighthouse-1", [146, 220], [])
  tab.focus(cell(2))
  for key in ["right", "enter", "end", "enter", "left", "enter"] { tab.press(key) }

  // Tab passes the stretch's Tower, Bench and Both.
  for _ in 0..4 { tab.press("tab") }
  for _ in 146..152 { tab.press("right") }
  tab.press("enter")
  for key in ["right", "right", "enter", "tab", "tab", "tab", "tab", "end", "left", "enter"] {
    tab.press(key)
  }

  expect text_of(tab, ".axles .lap") == "90 | 71 | 76"
  expect text_of(tab, ".agreement") == "Matched | Matched | Matched"
}

test "Undo takes off the wheel that was just built, unless it's been changed" {
  tab = after_two_stretches()
  for beat in [5, 11, 5, 8] { tab.click(cell(beat)) }
  tab.click("Undo")
  expect text_of(tab, ".axles .lap") == "6" and not tab.is_visible("Undo")
  for beat in [5, 8] { tab.click(cell(beat)) }
  tab.click("Lap of wheel 2, one more")
  expect not tab.is_visible("Undo")
}
