import random
import test_tabs { open_blank_tab, open_tab, wait }
import unicode
import ../helpers { SilentSpeaker, open_chapel, open_with, read_save, text_of, write_save }
import ../sound/speaker { Speaker }

with test_tabs, Speaker = SilentSpeaker {}

test "a large beat can be typed as the page writes it" {
  tab = open_tab("/?tower=cathedral-1")
  tab.type("Midnight is beat", "1,924,502")
  tab.press("enter")
  expect text_of(tab, ".ending h3") == "Midnight, on beat 1,924,502!"
}

test "a beat can be typed as the page writes it in a German browser" {
  tab = open_blank_tab()
  tab.set_language("de")
  tab.visit("/?tower=abbey-1")
  tab.type("Midnight is beat", "47,370")
  tab.press("enter")
  expect text_of(tab, ".ending h3") == "Midnight, on beat 47,370!"
}

test "each field reads a beat of any size, with its commas or without, in any language" {
  set_time_limit(120s)
  languages = ["en", "de", "fr", "pt-BR", "de-CH", "hi", "ar-EG"]
  seed = each(0..7)
  var rng = random.new(seed)
  tab = open_blank_tab()
  tab.set_language(languages[seed])
  tab.visit("/?tower=cathedral-1")
  for has_commas in [true, false] {
    beat = rng.between(1000, 10.pow(rng.between(4, 12)) - 1)
    typed = if has_commas { beat.with_commas() } else { "{beat}" }
    for field in ["Midnight is beat", "From beat"] {
      tab.type(field, typed)
      tab.press("enter")
      wait(1s)
    }

    expect text_of(tab, ".stretch h4").contains("Beats {beat.with_commas()}–")
    expect text_of(tab, ".miss").contains("On beat {beat.with_commas()}, ")
  }
}

const what_a_field_takes = "Enter a whole number from 1 to 999,999,999,999."

test "a field that refuses what's typed says what it takes, and that costs nothing" {
  tab = open_chapel()
  (field, button) = each(("From beat", "Listen"), ("Midnight is beat", "Call midnight"))
  tab.type(
    field,
    each("", "0", "-4", "+173", "2.5", "47.370", "soon", "1000000000000", "1,000,000,000,000"),
  )
  tab.click(button)
  expect tab.is_visible(what_a_field_takes)
  expect text_of(tab, ".candles, .calls") == "4 candles left | 3 calls left"
}

test "a field's refusal goes once it holds a beat, and doesn't come back by itself" {
  tab = open_chapel()
  tab.click("Call midnight")
  expect tab.is_visible(what_a_field_takes) and tab.is_focused("Midnight is beat")
  for text in ["47", "47,"] {
    tab.type("Midnight is beat", text)
    expect not tab.is_visible(what_a_field_takes)
  }
}

test "a beat may have spaces around it" {
  tab = open_chapel()
  tab.type("From beat", each(" 170", "170\u{2028}"))
  tab.click("Listen")
  tab.type("Midnight is beat", "173 ")
  tab.click("Call midnight")
  expect text_of(tab, ".ending h3, .stretch h4") == "Midnight, on beat 173! | Beats 170–181"
}

const scraps: List<Text> = [
  "",
  " ",
  "\u{a0}",
  "0",
  "4",
  "٤",
  "000",
  ",500",
  "999999",
  ".",
  "+",
  "x",
]

// After four stretches there are no candles left.
test "whatever is entered in either field, it says what it takes just if that's no beat" {
  set_time_limit(300s)
  (field, starts) = each(("Midnight is beat", 0), ("From beat", 0), ("From beat", 4))
  var rng = random.new(starts + field.size)
  tab = open_with("chapel-1", [1, 13, 25, 37][..starts], [])
  saved = read_save(tab)
  drawn = List.filled_by(24, _ => rng.sample(scraps, rng.between(2, 3)).join(""))
  for text in scraps + drawn {
    is_beat = TypedBeat.read(unicode.trim(text)) is not none
    tab.type(field, text)
    tab.press("enter")
    expect tab.is_visible(what_a_field_takes) == not is_beat
    if is_beat {
      write_save(tab, saved)
      tab.reload()
    } else {
      expect read_save(tab) == saved
    }
  }
}
