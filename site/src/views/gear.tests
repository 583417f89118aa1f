import test_tabs { css }
import ../helpers { SilentSpeaker, open_with }
import ../sound/speaker { Speaker }

with test_tabs, Speaker = SilentSpeaker {}

test "a wheel has a tooth for each beat of its lap, or for every three if it's slow" {
  (code, lap, teeth) =
    each(("cathedral-1", 31, 31), ("lighthouse-1", 40, 13), ("lighthouse-1", 99, 33))
  tab = open_with(code, [], [(lap, 1)])
  corners = tab.attribute(css(".axles .teeth polygon"), "points") else panic("it has no outline")

  // A tooth has four corners.
  expect corners.words().list().size == 4 * teeth
}
