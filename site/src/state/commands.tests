import test_tabs { css, open_tab, role }
import ../helpers { SilentSpeaker, build, listen, open_chapel, sounded, text_of }
import ../sound/speaker { Speaker }

with test_tabs, Speaker = SilentSpeaker {}

test "the keys replay, crank and latch" {
  tab = open_chapel()
  tab.press("t")
  listen(tab, 13)
  build(tab, 1, 4, 1)
  build(tab, 2, 6, 3)
  tab.focus("Mute")
  for key in ["l", "c", "c", "c", "x", "l", "b"] { tab.press(key) }
  expect text_of(tab, ".position, .forward") == "Bench at beat 9 | Crank +12"
  expect sounded(:marimba) == [1, 0, 1, 0, 1, 0, 0, 0, 2, 0, 0, 0]
  expect text_of(tab, ".candles, .par") == "3 candles left | Par is 2 burned"
}

test "the help opens and closes" {
  tab = open_chapel()
  if each(true, false) { tab.click("How to play") } else { tab.press("?") }
  expect tab.has_text(role(:dialog), "never before beat 61")
  tab.click("To the tower")
  expect tab.count(role(:dialog)) == 0
}

test "the help explains the log, aiming and Next strike" {
  tab = open_chapel()
  tab.press("?")
  expect tab.has_text(
    role(:dialog),
    each("noted beats 1 to 120", "where your bench would strike", "Next strike"),
  )
}

test "the help explains the tower's answer to the crank, and where there's none" {
  tab = open_chapel()
  tab.press("?")
  expect tab.has_text(role(:dialog), each("answers each turn", "only on beats that you've heard"))
}

test "the help explains a change of lap, wrong calls, replaying the log and links" {
  tab = open_chapel()
  tab.press("?")
  for words in ["beat that you chose", "the ending lists", "from 1 to 109", "capitals"] {
    expect tab.has_text(role(:dialog), words)
  }
}

test "the example's loud beat is the one that its caption names" {
  tab = open_chapel()
  expect text_of(tab, ".bells:has(svg + svg)") == "8" and tab.has_text(css("figcaption"), "beat 8")
}

test "the copied link names the open tower" {
  tab = open_tab(each("/", "/#top", "/?tower=nonsense"))
  tab.click("Copy a link")
  link = tab.copied() else ""
  expect link.starts_with("http") and link.ends_with("/?tower=gatehouse-1")
}
