import test_tabs { BrowserTab, css, open_tab, role, wait }
import ../helpers {
  SilentSpeaker, build, listen, open_chapel, open_with, rang_on, sounded, text_of,
}
import ../sound/speaker { Speaker }

with test_tabs, Speaker = SilentSpeaker {}

test "the keys replay, crank and latch" {
  tab = open_chapel()
  tab.press("t")
  listen(tab, 13)
  build(tab, 1, 4, 1)
  build(tab, 2, 6, 3)
  tab.focus("Mute")
  for key in ["l", "c", "c", "c", "x", "l", "b"] { tab.press(key) }
  expect text_of(tab, ".position, .forward") == "Bench at beat 9 | Crank +12"
  expect sounded(:marimba) == [1, 0, 1, 0, 1, 0, 0, 0, 2, 0, 0, 0]
  expect text_of(tab, ".candles, .par") == "3 candles left | Par is 2 burned"
}

test "the keys turn the crank of an empty bench, though it isn't shown" {
  tab = open_with("chapel-1", [1], [])
  tab.focus("Mute")
  for _ in 0..4 { tab.press("c") }
  expect tab.count(css(".crank")) == 0 and sounded(:bell) == [2, 0, 0, 0, 0, 0, 0, 0, 0, 0, 0, 0]
  tab.click("Add wheel 1")
  expect tab.value("Lap of wheel 1") == "3" and tab.count(css(".crank")) == 1
  expect text_of(tab, ".candles, .position, .reading")
    == "3 candles left | Bench at beat 5 | Tower: 2 strikes. Bench: silent."
}

fn is_muted(tab: BrowserTab) -> Bool { tab.attribute("Mute", "aria-pressed") == "true" }

test "M mutes and unmutes, and a muted replay still lights up its beats" {
  tab = open_with("chapel-1", [1], [(6, 5)])
  tab.focus("How to play")
  sounds = Speaker.play.calls.size
  for key in ["m", "t"] { tab.press(key) }
  expect is_muted(tab)
  for beat in 1..=12 {
    expect text_of(tab, ".sounding .beat-number") == "{beat}"
    wait(441ms)
  }

  expect Speaker.play.calls[sounds..].all(call => call.args.notes.is_empty())
  for key in ["m", "t"] { tab.press(key) }
  expect not is_muted(tab) and rang_on(:bell, 1) == [5, 5, 8, 11]
}

test "a letter that's typed in a beat's field neither cranks nor mutes" {
  tab = open_with("chapel-1", [1], [(6, 5)])
  for key in ["c", "m"] { tab.press_in("From beat", key) }
  expect text_of(tab, ".position") == "Bench at beat 1" and not is_muted(tab)
}
