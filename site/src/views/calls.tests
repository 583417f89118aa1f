import random
import test_tabs { BrowserTab, css, open_blank_tab, open_tab, wait }
import ../helpers {
  SilentSpeaker, call_midnight, latch_all, listen, open_chapel, open_lighthouse, open_with, sounded,
  text_of,
}
import ../sound/speaker { Speaker }
import ./crank { crank_to_midnight }

with test_tabs, Speaker = SilentSpeaker {}

test "a beat isn't offered as midnight by wheels that can't be a tower's" {
  tab = open_with("chapel-1", [13], [(6, 5), (13, 6), (13, 6)])
  latch_all(tab)
  expect text_of(tab, ".position") == "Bench at beat 71"
  expect tab.value("Midnight is beat") == "" and tab.count(css(".aligned")) == 0
}

test "a later meeting of the true wheels isn't offered as midnight" {
  tab = open_chapel()
  crank_to_midnight(tab)
  tab.click("Crank +462")
  expect tab.value("Midnight is beat") == "" and tab.count(css(".aligned")) == 0
  tab.click("Crank back")
  expect tab.value("Midnight is beat") == "173" and tab.count(css(".aligned")) == 1
}

test "a bench that doesn't match leaves the call that the player typed alone" {
  tab = open_with("chapel-1", [1, 13], [(6, 5), (11, 8), (13, 5)])
  tab.type("Midnight is beat", "173")
  latch_all(tab)
  expect tab.value("Midnight is beat") == "173" and tab.count(css(".aligned")) == 0
}

test "a call that the bench filled in goes when a stretch refutes it, unless it's been typed over" {
  tab = open_with("gatehouse-7", [1], [(7, 5), (17, 10)])
  latch_all(tab)
  expect tab.value("Midnight is beat") == "61"
  typed = each("", "75")
  if typed != "" { tab.type("Midnight is beat", typed) }
  listen(tab, 13)
  expect tab.value("Midnight is beat") == typed and tab.count(css(".aligned")) == 0
}

test "whatever the moves, the form holds a call just while the crank says that it's found one" {
  set_time_limit(300s)
  var rng = random.new(each(1..=8))
  tab = open_with("gatehouse-7", [1], [(7, 5), (17, 10)])
  for _ in 0..16 {
    match rng.below(7) {
      0 => tab.click(css(".forward"))
      1 => if not tab.is_disabled("Crank back") { tab.click("Crank back") }
      2 => tab.type("Lap of wheel 2", "{rng.between(12, 13)}")
      3 => listen(tab, 13)
      else => {
        tab.click("Rewind")
        latch_all(tab)
      }
    }

    is_found = tab.is_visible("This is the first beat on which all your wheels strike.")
    expect tab.value("Midnight is beat") == if is_found { text_of(tab, ".position b") } else { "" }
    expect (tab.count(css(".aligned")) == 1) == is_found
  }
}

test "a wrong call sounds its beat, says what struck, and costs a star" {
  tab = open_chapel()
  call_midnight(tab, 89)
  expect sounded(:bell)[0] == 2
  call_midnight(tab, 635)
  expect tab.texts(css(".miss")) == [
    "On beat 89, 2 of the 3 wheels struck.",
    "Every wheel struck on beat 635, but not for the first time.",
  ]
  expect text_of(tab, ".calls") == "1 call left"
  call_midnight(tab, 173)
  expect text_of(tab, ".earned") == "Found it | Within 2 candles"
}

test "a repeated call, an early one and an empty one aren't counted" {
  tab = open_chapel()
  tab.click("Call midnight")
  for _ in 0..2 { call_midnight(tab, 89) }
  expect text_of(tab, ".spared").starts_with("You've already heard that beat 89 isn't midnight.")
  call_midnight(tab, 47)
  expect text_of(tab, ".spared").starts_with("Midnight always comes after beat 60.")
  expect text_of(tab, ".calls") == "2 calls left"
}

fn no_later_than(beat: Str) -> Text {
  "Every wheel struck on beat {beat}, so midnight can't be later. That call wasn't counted."
}

fn already_heard(beat: Str) -> Text {
  "You've already heard that beat {beat} isn't midnight. That call wasn't counted."
}

// Returns what the page says of a call that has to cost nothing, sound nothing and be no clue.
fn spare(tab: BrowserTab, beat: Int) -> Text {
  (before, sounds) = (text_of(tab, ".calls, .miss, .suspects"), Speaker.play.calls.size)
  call_midnight(tab, beat)
  expect text_of(tab, ".calls, .miss, .suspects") == before and Speaker.play.calls.size == sounds
  text_of(tab, ".spared")
}

test "a call is spared if it's later than a wrong call on which every wheel struck" {
  tab = open_chapel()
  call_midnight(tab, 635)
  expect spare(tab, 1097) == no_later_than("635")
  tab.reload()
  expect spare(tab, 1097) == no_later_than("635")
  expect text_of(tab, ".calls, .miss")
    == "2 calls left | Every wheel struck on beat 635, but not for the first time."
}

test "a call is spared if it's later than a full strike in a stretch, which may itself win" {
  tab = open_with("chapel-1", [170], [])
  expect spare(tab, 635) == no_later_than("173")
  expect text_of(tab, ".suspects, .calls")
    == "9 sets of wheels fit what you've heard. | 3 calls left"
  call_midnight(tab, 173)
  expect tab.count(css(".earned")) == 3
}

test "a spared call names the earliest full strike, unless its own beat was heard to miss" {
  tab = open_with("chapel-1", [1092, 630], [])
  for beat in [2000, 1097] { expect spare(tab, beat) == no_later_than("635") }
  expect spare(tab, 636) == already_heard("636")
  call_midnight(tab, 635)
  expect text_of(tab, ".calls, .spared") == "2 calls left"
  call_midnight(tab, 629)
  expect text_of(tab, ".calls, .spared") == "1 call left"
}

test "an earlier full strike takes over from a later one, and a repeated call is still a repeat" {
  tab = open_chapel()
  call_midnight(tab, 1097)
  expect spare(tab, 1098) == no_later_than("1,097")
  call_midnight(tab, 635)
  expect text_of(tab, ".calls") == "1 call left"
  expect spare(tab, 1098) == no_later_than("635")
  expect spare(tab, 1097) == already_heard("1,097")
  call_midnight(tab, 173)
  expect tab.count(css(".earned")) == 2
}

test "the reason that's shown for a spared call keeps up with what's heard after it" {
  tab = open_with("chapel-1", [1092], [])
  expect spare(tab, 2000) == no_later_than("1,097")
  listen(tab, 630)
  expect text_of(tab, ".spared") == no_later_than("635")
  listen(tab, 2000)
  expect text_of(tab, ".spared") == already_heard("2,000")
}

test "a call in the log is spared, and one beyond it is a clue that outlasts a reload" {
  tab = open_lighthouse()
  for beat in [78, 100, 120] {
    call_midnight(tab, beat)
    expect text_of(tab, ".spared")
      == "You've already heard that beat {beat} isn't midnight. That call wasn't counted."
  }

  call_midnight(tab, 146)
  for _ in 0..2 {
    expect text_of(tab, ".candles, .suspects, .calls")
      == "4 candles left | 4 sets of wheels fit what you've heard. | 2 calls left"
    expect text_of(tab, ".log .beat-number") == "2 | 6 | 10 | 78 | 81 | 96"
    tab.reload()
  }
}

test "a call that only reasoning about laps rules out still costs one" {
  tab = open_with("chapel-1", [1, 13], [])
  expect text_of(tab, ".suspects") == "Only one set of wheels fits. You've heard enough."
  call_midnight(tab, 200)
  expect text_of(tab, ".calls, .spared") == "2 calls left"
  call_midnight(tab, 635)
  expect text_of(tab, ".calls, .spared") == "1 call left"
}

test "giving up asks first" {
  tab = open_chapel()
  tab.click("Give up")
  tab.click("Cancel")
  expect tab.count(css(".ending")) == 0
  tab.click("Give up")
  tab.click("Show the wheels")
  expect text_of(tab, ".ending h3") == "Midnight came on beat 173."
}

test "going back while asked about giving up doesn't give up the other tower" {
  tab = open_chapel()
  tab.click("Next chapel")
  tab.click("Give up")
  expect tab.is_visible("Show the wheels")
  tab.back()
  expect not tab.is_visible("Show the wheels")
  expect text_of(tab, "h2, .calls") == "Chapel No. 1 | 3 calls left"
}
