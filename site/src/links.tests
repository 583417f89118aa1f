// Which tower an address opens, and what the page says of one that names none.
import random
import test_tabs { BrowserTab, css, open_tab, wait }
import ./helpers { SilentSpeaker, level_link, listen, open_with, text_of }
import ./rules/level { Level }
import ./sound/speaker { Speaker }

with test_tabs, Speaker = SilentSpeaker {}

test "a link that names no tower says which one it opened, and then names that" {
  tab = open_with("abbey-3", [1], [])
  tab.visit("/?tower={each("abbey-7.", "abbey-0", "castle-2")}")
  expect text_of(tab, "h2, .stretch h4") == "Abbey No. 3 | Beats 1–12"
  expect tab.is_visible("That link doesn't name a tower, so this is Abbey No. 3.")
  expect tab.address() == "/?tower=abbey-3"
  tab.reload()
  expect text_of(tab, "h2") == "Abbey No. 3" and tab.count(css(".toast")) == 0
}

test "before anything is played, a link that names no tower opens Gatehouse No. 1" {
  expect text_of(open_tab("/?tower=chapel-0"), "h2") == "Gatehouse No. 1"
}

test "a link's capitals don't matter, and the bare address is left alone" {
  tab = open_with("abbey-3", [1], [])
  (address, title) = each(("/?tower=Abbey-7", "Abbey No. 7"), ("/", "Abbey No. 3"))
  tab.visit(address)
  expect text_of(tab, "h2") == title and tab.count(css(".toast")) == 0
  expect tab.address() == address
}

test "putting a bad link right adds no step for Back, and keeps the rest of the address" {
  tab = open_tab("/?tower=chapel-2")
  tab.visit("/?from=mail&tower{each("=abbey-7.", "")}")
  expect tab.address() == "/?tower=gatehouse-1&from=mail"
  tab.back()
  expect text_of(tab, "h2, .toast") == "Chapel No. 2"
  tab.forward()
  expect text_of(tab, "h2, .toast") == "Gatehouse No. 1"
}

test "a bad link's message stays until it's dismissed, or another tower opens" {
  tab = open_tab("/?tower=castle-2")
  wait(10m)
  expect tab.is_visible("That link doesn't name a tower, so this is Gatehouse No. 1.")
  tab.click(each("OK", "Next gatehouse"))
  wait(1s)
  expect tab.count(css(".toast")) == 0
}

// Each of these spoils a name, wherever it's put.
const slips: List<Text> = [".", "-", "_", "x", ")", "/", "%20", "%0A", "%E2%80%93", "%FF", "%zz"]

test "whatever the link, it opens the tower that it names, or owns up and is put right" {
  set_time_limit(300s)
  level = Level.all[each(0..7)]
  var rng = random.new(Int(level))
  number = rng.between(1, 999_999)
  tab = open_with("chapel-3", [1], [])
  var name = ""
  for c in level.name.chars {
    name += if rng.chance(0.5) { "{c}".upper_ascii() } else { "{c}" }
  }

  code = "{name}-{number}"
  tab.visit("/?tower={code}")
  expect text_of(tab, "h2, .toast") == "{level.title} No. {number}"

  var spoiled: List<Text> = ["", name, "{number}", "{name}{number}", "{name}-{number + 999_999}"]
  for at in [0, rng.below(code.size), code.size] {
    spoiled.push("{code[..at]}{slips[rng.below(slips.size)]}{code[at..]}")
  }

  for link in spoiled {
    tab.visit("/?tower={link}")
    expect text_of(tab, "h2") == "Chapel No. 3" and tab.address() == "/?tower=chapel-3"
    expect tab.is_visible("That link doesn't name a tower, so this is Chapel No. 3.")
  }
}

test "an address with no tower in it stays as it is, with no message" {
  tab = open_with("chapel-3", [1], [])
  address = each("/?from=abbey-7", "/?towers=abbey-7", "/#tower=abbey-7")
  tab.visit(address)
  expect text_of(tab, "h2, .toast") == "Chapel No. 3" and tab.address() == address
}

fn from_the_bare_address_to_the_abbey() -> BrowserTab {
  tab = open_tab("/")
  listen(tab, 1)
  tab.click(level_link("Abbey"))
  listen(tab, 13)
  tab
}

test "Back to the bare address opens the tower that it had" {
  tab = from_the_bare_address_to_the_abbey()
  tab.back()
  expect text_of(tab, "h2, .stretch h4, .toast") == "Gatehouse No. 1 | Beats 1–12"
}

test "after a reload, Back to the bare address opens the tower last played, and loses no game" {
  tab = from_the_bare_address_to_the_abbey()
  tab.reload()
  tab.back()
  expect tab.address() == "/"
  expect text_of(tab, "h2, .stretch h4, .toast") == "Abbey No. 1 | Beats 13–24"
  tab.click(level_link("Gatehouse"))
  expect text_of(tab, "h2, .stretch h4") == "Gatehouse No. 1 | Beats 1–12"
}

test "the copied link names the open tower" {
  tab = open_tab(each("/", "/#top", "/?tower=nonsense"))
  tab.click("Copy a link")
  link = tab.copied() else ""
  expect link.starts_with("http") and link.ends_with("/?tower=gatehouse-1")
}
