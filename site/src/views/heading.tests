import test_tabs { css, open_tab }
import ../helpers { SilentSpeaker, call_midnight, give_up, level_link, open_chapel, text_of }
import ../sound/speaker { Speaker }

with test_tabs, Speaker = SilentSpeaker {}

test "each level says what's hidden in it" {
  tab = open_tab("/")
  tab.click(level_link("Abbey"))
  expect tab.address() == "/?tower=abbey-1"
  expect text_of(tab, ".brief b, .candles")
    == "5 hidden wheels | from 3 to 24 beats | 6 candles left"
}

test "the brief gives every rule that a bench is held to" {
  expect text_of(open_chapel(), ".brief")
    == "3 hidden wheels each strike the chime once a lap. Their laps are all different, "
      + "from 3 to 14 beats. Midnight is the first beat on which they all strike together. "
      + "It always comes, and only after beat 60. When is it?"
}

test "a win leads on to another tower, and each level adds up its stars" {
  tab = open_tab("/")
  call_midnight(tab, 74)
  tab.click("Another gatehouse")
  for beat in [65, 85] { call_midnight(tab, beat) }
  tab.click("On to the chapel")
  for beat in [100, 101, 102] { call_midnight(tab, beat) }
  expect tab.texts(css("nav a"))[..2] == ["Gatehouse 2 wheels ★ 5", "Chapel 3 wheels"]
  tab.click("Another chapel")
  expect text_of(tab, "h2") == "Chapel No. 2"
  tab.click(level_link("Gatehouse"))
  tab.click("Previous gatehouse")
  expect text_of(tab, "h2, .ending h3") == "Gatehouse No. 2 | Midnight, on beat 85!"
}

test "wins lead from the cathedral to the lighthouse and the observatory, and no further" {
  tab = open_tab("/?tower=cathedral-1")
  call_midnight(tab, 1_924_502)
  tab.click("On to the lighthouse")
  expect text_of(tab, "h2, .brief b, .candles, .par")
    == "Lighthouse No. 1 | 3 hidden wheels | from 40 to 99 beats | 4 candles left | Par is 2 burned"
  call_midnight(tab, 158_766)
  tab.click("On to the observatory")
  expect text_of(tab, "h2, .brief b, .candles, .par")
    == "Observatory No. 1 | 4 hidden wheels | from 40 to 99 beats | 4 candles left | Par is 2 burned"
  call_midnight(tab, 582_355)
  expect text_of(tab, ".ending a") == "Another observatory"
  expect tab.texts(css("nav a"))[4..]
    == ["Cathedral 6 wheels ★ 3", "Lighthouse 3 wheels ★ 3", "Observatory 4 wheels ★ 3"]
}

test "the arrows stop at the first and last towers, and Another goes round to one that isn't over" {
  tab = open_tab("/?tower=gatehouse-1")
  expect tab.is_visible("Next gatehouse") and not tab.is_visible("Previous gatehouse")
  give_up(tab)
  tab.visit("/?tower=gatehouse-999999")
  expect tab.is_visible("Previous gatehouse") and not tab.is_visible("Next gatehouse")
  give_up(tab)
  tab.click("Another gatehouse")
  expect text_of(tab, "h2") == "Gatehouse No. 2"
}
