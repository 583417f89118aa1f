import test_tabs { css, open_tab, wait }
import ../helpers {
  SilentSpeaker, build, call_midnight, listen, marks, open_chapel, open_lighthouse, open_with,
  sounded, text_of,
}
import ../sound/speaker { Speaker }

with test_tabs, Speaker = SilentSpeaker {}

test "a new stretch burns a candle, and the field moves on to the next" {
  tab = open_chapel()
  expect text_of(tab, ".candles") == "4 candles left"
    and text_of(tab, ".price") == "Burns one candle"
  tab.click("Listen")
  expect text_of(tab, ".candles") == "3 candles left" and tab.count(css(".candle.lit")) == 3
  expect tab.value("From beat") == "13"
}

test "with no candles, beats that have been heard are still free" {
  tab = open_chapel()
  for start in [1, 13, 100, 200] { listen(tab, start) }
  expect tab.is_disabled("Listen") and text_of(tab, ".price") == "Only replays are left"
  listen(tab, 7)
  expect text_of(tab, ".price") == "Free: you've heard it" and tab.count(css(".stretch")) == 4
}

test "the very last stretch can be heard" {
  tab = open_chapel()
  listen(tab, 999_999_999_999)
  expect text_of(tab, ".stretch h4") == "Beats 999,999,999,999–1,000,000,000,010"
  expect tab.texts(css(".beat-number"))[..3] == ["’99", "’00", "’01"]

  // That beat leaves 3, 0 and 7 when it's divided by 6, 11 and 14.
  expect marks(tab, 999_999_999_999) == [0, 0, 1, 0, 0, 0, 0, 0, 2, 0, 0, 0]
}

test "the page says when enough has been heard" {
  tab = open_chapel()
  listen(tab, 1)
  expect text_of(tab, ".suspects") == "12 sets of wheels fit what you've heard."
  listen(tab, 13)
  expect text_of(tab, ".suspects") == "Only one set of wheels fits. You've heard enough."
}

test "a double click burns only one candle" {
  tab = open_chapel()
  tab.double_click("Listen")
  expect text_of(tab, ".candles") == "3 candles left"
  wait(1s)
  tab.click("Listen")
  expect text_of(tab, ".candles") == "2 candles left"
}

test "a second Enter burns no second candle" {
  tab = open_chapel()
  for _ in 0..2 { tab.press_in("From beat", "enter") }
  expect text_of(tab, ".candles") == "3 candles left" and tab.value("From beat") == "13"
}

test "straight after a listen, an entry that's no beat is refused, unless the tower is slow" {
  (code, refusals) = each(("chapel-1", 1), ("lighthouse-1", 0))
  tab = open_tab("/?tower={code}")
  for text in ["146", "soon"] {
    tab.type("From beat", text)
    tab.click("Listen")
  }

  expect tab.count(css(".refusal")) == refusals and text_of(tab, ".candles") == "3 candles left"
}

test "past 99 sets of wheels, the page says only that more than 99 fit" {
  tab = open_tab("/?tower=cathedral-1")
  listen(tab, 1)
  expect text_of(tab, ".suspects") == "More than 99 sets of wheels fit what you've heard."
}

const six_fit = "6 sets of wheels fit what you've heard."

test "the sets that fit the log are counted at once, and listening within it is free" {
  tab = open_lighthouse()
  expect text_of(tab, ".candles, .suspects") == "4 candles left | {six_fit}"
  listen(tab, 73)
  expect sounded(:bell) == [0, 0, 0, 0, 0, 1, 0, 0, 1, 0, 0, 0]
  listen(tab, 109)
  expect text_of(tab, ".candles, .price") == "4 candles left | Free: you've heard it"
  listen(tab, 110)
  expect text_of(tab, ".candles, .suspects") == "3 candles left | {six_fit}"
}

test "in the lesson, listening straight on takes a candle more than par" {
  tab = open_lighthouse()
  for start in [121, 133] { listen(tab, start) }
  expect text_of(tab, ".suspects") == six_fit
  listen(tab, 145)
  expect text_of(tab, ".suspects") == "Only one set of wheels fits. You've heard enough."
  call_midnight(tab, 158_766)
  expect text_of(tab, ".earned") == "Found it | On the first call"
}

test "the log doesn't count toward par" {
  tab = open_lighthouse()
  for start in [1, 121, 146] { listen(tab, start) }
  call_midnight(tab, 158_766)
  expect text_of(tab, ".earned") == "Found it | On the first call | Within 2 candles"
}

test "a guess is aimed, tested and put right for three stars" {
  tab = open_with("lighthouse-1", [], [(68, 10), (75, 6), (94, 2)])
  expect text_of(tab, ".calipers")
    == "Your wheels explain every bell. The crank will find their midnight."
  tab.type("From beat", "121")
  expect text_of(tab, ".forecast") == "Your bench wouldn't strike in this stretch."
  tab.type("From beat", "146")
  expect text_of(tab, ".forecast, .candles")
    == "4 candles left | Your bench would strike on beats 146 and 156."

  listen(tab, 146)
  expect marks(tab, 146) == [0, 0, 0, 0, 0, 0, 1, 0, 1, 0, 0, 0]
  expect text_of(tab, ".agreement") == "Matched | 2 unexplained 2 extra"
  expect text_of(tab, ".suspects") == "Only one set of wheels fits. You've heard enough."
  expect tab.value("From beat") == "" and tab.count(css(".forecast")) == 0
  call_midnight(tab, 158_766)
  expect tab.count(css(".earned")) == 3
}

test "a slow tower's field is empty at first and after a new stretch, with no refusal" {
  tab = open_lighthouse()
  expect tab.value("From beat") == "" and tab.count(css(".refusal")) == 0
  listen(tab, 109)
  expect tab.value("From beat") == "109"

  tab.type("From beat", "146")
  match each(1, 2, 3) {
    1 => tab.click("Listen")
    2 => tab.double_click("Listen")
    else => for _ in 0..2 { tab.press("enter") }
  }

  expect tab.value("From beat") == "" and text_of(tab, ".candles") == "3 candles left"
  expect tab.count(css(".refusal, [aria-invalid=true]")) == 0
  wait(1s)
  tab.click("Listen")
  expect tab.count(css(".refusal")) == 1
  tab.reload()
  expect tab.value("From beat") == ""
}

test "aiming needs a beat and a wheel, follows the bench, and goes on with no candles" {
  tab = open_with("lighthouse-1", [200, 300, 400, 500], [])
  tab.type("From beat", "1,000")
  expect tab.count(css(".forecast")) == 0
  build(tab, 1, 50, 11)
  build(tab, 2, 40, 11)
  expect text_of(tab, ".forecast") == "Your bench would strike on beat 1,011."
  build(tab, 3, 99, 10)
  tab.type("First strike of wheel 1", "5")
  expect text_of(tab, ".forecast") == "Your bench would strike on beats 1,000, 1,005 and 1,011."
  tab.type("From beat", "999,999,999,999")
  expect text_of(tab, ".forecast")
    == "Your bench would strike on beats 1,000,000,000,005 and 1,000,000,000,009."
  tab.type("From beat", "soon")
  expect tab.count(css(".forecast")) == 0
}

test "aiming advises a listen only while one is allowed and still needed" {
  starts: List<List<Int>> = [[121], [146], [121, 122, 123, 124]]
  game = each(0..3)
  tab = open_with("lighthouse-1", starts[game], [(76, 2)])
  expect text_of(tab, ".aim").ends_with("Listen there to test it.") == (game == 0)
}

test "a tower that isn't slow has no aiming" {
  expect open_with("chapel-1", [], [(6, 5)]).count(css(".aim")) == 0
}
