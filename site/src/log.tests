import test_tabs
import ./helpers { SilentSpeaker, call_midnight, listen, open_lighthouse, sounded, text_of }
import ./sound/speaker { Speaker }

with test_tabs, Speaker = SilentSpeaker {}

const six_fit = "6 sets of wheels fit what you've heard."

test "the log is counted from the start, and its beats are free to replay" {
  tab = open_lighthouse()
  expect text_of(tab, ".candles, .suspects") == "4 candles left | {six_fit}"
  listen(tab, 73)
  expect sounded(:bell) == [0, 0, 0, 0, 0, 1, 0, 0, 1, 0, 0, 0]
  listen(tab, 109)
  expect text_of(tab, ".candles, .price") == "4 candles left | Free: you've heard it"
  listen(tab, 110)
  expect text_of(tab, ".candles, .suspects") == "3 candles left | {six_fit}"
}

test "listening straight on takes a candle more than par" {
  tab = open_lighthouse()
  for start in [121, 133] { listen(tab, start) }
  expect text_of(tab, ".suspects") == six_fit
  listen(tab, 145)
  expect text_of(tab, ".suspects") == "Only one set of wheels fits. You've heard enough."
  call_midnight(tab, 158_766)
  expect text_of(tab, ".earned") == "Found it | On the first call"
}

test "the log doesn't count toward par" {
  tab = open_lighthouse()
  for start in [1, 121, 146] { listen(tab, start) }
  call_midnight(tab, 158_766)
  expect text_of(tab, ".earned") == "Found it | On the first call | Within 2 candles"
}

test "a call in the log is spared, and one beyond it is a clue that outlasts a reload" {
  tab = open_lighthouse()
  for beat in [78, 100, 120] {
    call_midnight(tab, beat)
    expect text_of(tab, ".spared")
      == "You've already heard that beat {beat} isn't midnight. That call wasn't counted."
  }

  call_midnight(tab, 146)
  for _ in 0..2 {
    expect text_of(tab, ".candles, .suspects, .calls")
      == "4 candles left | 4 sets of wheels fit what you've heard. | 2 calls left"
    tab.reload()
  }
}
