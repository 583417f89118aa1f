import test_tabs { css, role }
import ../helpers { SilentSpeaker, open_chapel }
import ../sound/speaker { Speaker }

with test_tabs, Speaker = SilentSpeaker {}

test "the help opens and closes" {
  tab = open_chapel()
  if each(true, false) { tab.click("How to play") } else { tab.press("?") }
  expect tab.has_text(role(:dialog), "never before beat 61")
  tab.click("To the tower")
  expect tab.count(role(:dialog)) == 0
}

// Some of what the help has to say, in the order that it says it.
const topics: List<Text> = [
  "beat that you chose",
  "Next strike",
  "answers each turn",
  "only on beats that you've heard",
  "the ending lists",
  "noted beats 1 to 120",
  "from 1 to 109",
  "where your bench would strike",
  "capitals",
]

test "the help explains the bench, the crank, wrong calls, slow towers and links" {
  tab = open_chapel()
  tab.press("?")
  for words in topics { expect tab.has_text(role(:dialog), words) }
}
