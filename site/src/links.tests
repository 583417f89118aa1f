// Which tower an address opens, and what the page says of one that names none.
import test_tabs { css }
import ./helpers { SilentSpeaker, open_with, text_of }
import ./sound/speaker { Speaker }

with test_tabs, Speaker = SilentSpeaker {}

test "a link that names no tower says which one it opened, and then names that" {
  tab = open_with("abbey-3", [1], [])
  tab.visit("/?tower={each("abbey-7.", "abbey-0", "castle-2")}")
  expect text_of(tab, "h2, .stretch h4") == "Abbey No. 3 | Beats 1–12"
  expect tab.is_visible("That link doesn't name a tower, so this is Abbey No. 3.")
  expect tab.address() == "/?tower=abbey-3"
  tab.reload()
  expect text_of(tab, "h2") == "Abbey No. 3" and tab.count(css(".toast")) == 0
}

test "capitals don't matter, and the bare address is left alone" {
  tab = open_with("abbey-3", [1], [])
  (address, title) = each(("/?tower=Abbey-7", "Abbey No. 7"), ("/", "Abbey No. 3"))
  tab.visit(address)
  expect text_of(tab, "h2") == title and tab.count(css(".toast")) == 0
  expect tab.address() == address
}
