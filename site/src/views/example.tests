import test_tabs { css }
import ../helpers { SilentSpeaker, open_chapel, text_of }
import ../sound/speaker { Speaker }

with test_tabs, Speaker = SilentSpeaker {}

test "the example's loud beat is the one that its caption names" {
  tab = open_chapel()
  expect text_of(tab, ".bells:has(svg + svg)") == "8" and tab.has_text(css("figcaption"), "beat 8")
}
