import test_tabs { BrowserTab }
import ../helpers { SilentSpeaker, call_midnight, latch_all, open_with, text_of }
import ../sound/speaker { Speaker }

with test_tabs, Speaker = SilentSpeaker {}

const same_lap = "Your wheels explain every bell, but two have the same lap. The tower's never do."

const never_meet =
  "Your wheels explain every bell, but they never all strike together. The tower's do."

const promise = "Your wheels explain every bell. The crank will find their midnight."

fn too_early(beat: Int) -> Text {
  "Your wheels explain every bell, but they all strike on beat {beat}. Midnight comes after beat 60."
}

test "wheels that never meet aren't promised a midnight, even when enough has been heard" {
  tab = open_with("guildhall-1", [1, 13], [(6, 5), (10, 1), (14, 1), (15, 10)])
  expect text_of(tab, ".suspects") == "Only one set of wheels fits. You've heard enough."
  expect text_of(tab, ".calipers") == never_meet
  for lap in [16, 18] {
    tab.type("Lap of wheel 4", "{lap}")
    expect text_of(tab, ".calipers") == never_meet
  }

  tab.type("Lap of wheel 4", "17")
  expect text_of(tab, ".calipers") == promise
  call_midnight(tab, 911)
  expect text_of(tab, ".earned") == "Found it | On the first call | Within 3 candles"
}

test "wheels that meet too early are pointed out wherever the crank stands" {
  tab = open_with("gatehouse-4", [1], [(5, 3), (8, 5)])
  warnings = "{too_early(13)} | These wheels all strike too early, so they can't be the tower's."
  expect text_of(tab, ".calipers, .crank-hint") == warnings
  latch_all(tab)
  for beat in [13, 53, 93] {
    expect text_of(tab, ".position") == "Bench at beat {beat}"
    expect text_of(tab, ".calipers, .crank-hint") == warnings
    expect tab.value("Midnight is beat") == ""
    tab.click("Crank +40")
  }
}

test "beat 60 is too early" {
  tab = open_with("gatehouse-5", [1], [(7, 4), (17, 9)])
  expect text_of(tab, ".calipers") == too_early(60)
}

test "beat 61 is late enough, and nothing gives away that the tower has other wheels" {
  tab = open_with("gatehouse-7", [1], [(7, 5), (17, 10)])
  expect text_of(tab, ".calipers") == promise
  expect text_of(tab, ".crank-hint").starts_with("Crank until a wheel strikes")
  latch_all(tab)
  expect tab.value("Midnight is beat") == "61"
}

test "a repeated lap is what the notebook names, though the wheels also never meet" {
  tab = open_with("chapel-1", [1], [(6, 5), (11, 8), (11, 5)])
  expect text_of(tab, ".calipers") == same_lap
  expect text_of(tab, ".crank-hint").contains("never all strike together")
}

test "two copies of a wheel are pointed out, whether the bench meets early or late" {
  twin = each((11, 8), (13, 6))
  tab = open_with("chapel-1", [13], [(6, 5), twin, twin])
  expect text_of(tab, ".calipers") == same_lap
  expect text_of(tab, ".crank-hint") == "These wheels repeat a lap, so they can't be the tower's."
}

test "a full bench with a strike too many isn't said to explain every bell" {
  tab = open_with("guildhall-1", [1, 13], [(6, 5), (10, 1), (14, 1), (14, 10)])
  expect text_of(tab, ".calipers") == "The bench is full. Remove a wheel to try another."
}

test "a bench that's short of a wheel may meet early" {
  tab = open_with("chapel-1", [76], [(6, 5), (11, 8)])
  expect not tab.screen().contains("too early")
  expect text_of(tab, ".calipers") == "Pick two beats to build a wheel that strikes on both."
  expect text_of(tab, ".crank-hint").starts_with("The tower has more wheels than this.")
}

// Two sets of wheels fit beats 1 to 12 and all strike on beat 774. These do so for the first time.
fn after_calling_774() -> BrowserTab {
  tab = open_with("chapel-3", [1], [(5, 4), (13, 7), (14, 4)])
  expect text_of(tab, ".calipers") == promise
  call_midnight(tab, 774)
  expect text_of(tab, ".miss") == "Every wheel struck on beat 774, but not for the first time."
  tab
}

test "wheels whose midnight has been called in vain aren't encouraged" {
  tab = after_calling_774()
  expect text_of(tab, ".calipers")
    == "Your wheels explain every bell, but they first meet on beat 774. The tower's met sooner."
  expect text_of(tab, ".crank-hint")
    == "You've called these wheels' midnight, so they can't be the tower's."
}

test "wheels whose midnight has been called in vain aren't counted as fitting" {
  expect text_of(after_calling_774(), ".suspects")
    == "Only one set of wheels fits. You've heard enough."
}
