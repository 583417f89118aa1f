import random
import test_tabs { BrowserTab, open_tab }
import ../helpers {
  SilentSpeaker, build, cell, miss_what_was_saved, open_chapel, open_with, wheel_shown,
}
import ../rules/level { Level }
import ../sound/speaker { Speaker }

with test_tabs, Speaker = SilentSpeaker {}

test "typing a lap keeps the first strike, though it passes through a shorter one" {
  set_time_limit(120s)
  tab = open_with("lighthouse-1", [], [(90, 85)])
  for key in ["8", "9"] { tab.press_in("Lap of wheel 1", key) }
  expect wheel_shown(tab) == "89/85"
  for (lap, wheel) in [(80, "80/5"), (90, "90/85")] {
    tab.type("Lap of wheel 1", "{lap}")
    expect wheel_shown(tab) == wheel
  }
}

test "stepping a lap round and back keeps the first strike" {
  tab = open_with("cathedral-1", [], [(31, 22)])
  tab.click("Lap of wheel 1, one more")
  expect wheel_shown(tab) == "4/2"
  tab.click("Lap of wheel 1, one less")
  expect wheel_shown(tab) == "31/22"
}

test "a first strike is chosen anew by setting it, and by a reload" {
  tab = open_with("chapel-1", [], [(11, 11)])
  (shorter, longer) = ("Lap of wheel 1, one less", "Lap of wheel 1, one more")
  tab.click(shorter)
  expect wheel_shown(tab) == "10/1"
  tab.click(longer)
  expect wheel_shown(tab) == "11/11"

  tab.click(shorter)
  tab.type("First strike of wheel 1", "3")
  tab.click(longer)
  expect wheel_shown(tab) == "11/3"

  tab.type("First strike of wheel 1", "11")
  tab.click(shorter)
  tab.reload()
  tab.click(longer)
  expect wheel_shown(tab) == "11/1"
}

// What the player last asked of a wheel.
data Wish { lap: Int, beat: Int }

fn Wish.first_strike(self) -> Int {
  var first = @beat
  while first > @lap { first -= @lap }
  first
}

// Chooses a number from a stepper's list, or steps it. Returns what it should then be.
fn adjust(
  tab: BrowserTab,
  stepper: Str,
  now: Int,
  low: Int,
  high: Int,
  edit rng: random.Rng,
) -> Int {
  match rng.below(4) {
    0 => {
      tab.click("{stepper}, one more")
      if now == high { low } else { now + 1 }
    }
    1 => {
      tab.click("{stepper}, one less")
      if now == low { high } else { now - 1 }
    }
    else => {
      others = List.filled_by(high - low + 1, i => low + i).filter(number => number != now)
      chosen = others[rng.below(others.size)]
      tab.type(stepper, "{chosen}")
      chosen
    }
  }
}

test "whatever the moves, each wheel strikes on the beat that was last chosen for it" {
  set_time_limit(300s)
  level = Level.all[each(0..7)]
  var rng = random.new(Int(level))
  (low, high) = (level.shortest_lap, level.longest_lap)
  var wishes = List.filled(2, Wish { lap: high, beat: high })
  tab = open_with("{level.name}-1", [], [(high, high), (high, high)])
  for _ in 0..50 {
    axle = rng.below(2)
    name = "wheel {axle + 1}"
    edit wish = wishes[axle]
    match rng.below(16) {
      0 | 1 | 2 => {
        stepper = "First strike of {name}"
        wish.beat = adjust(tab, stepper, wish.first_strike(), 1, wish.lap, edit rng)
      }
      3 => {
        for verb in ["Remove", "Add"] { tab.click("{verb} {name}") }
        lap = tab.value("Lap of {name}").to_int() else panic("it isn't a lap")
        wish = Wish { lap, beat: 1 }
      }
      4 => {
        if rng.chance(0.5) {
          tab.reload()
        } else {
          for way in ["Next", "Previous"] { tab.click("{way} {level.name}") }
        }

        for edit shown in wishes { shown.beat = shown.first_strike() }
      }
      5 => {
        tab.focus("Mute")
        for key in ["n", "l"] { tab.press(key) }
      }
      else => wish.lap = adjust(tab, "Lap of {name}", wish.lap, low, high, edit rng)
    }

    for i, wished in wishes {
      expect wheel_shown(tab, number: i + 1) == "{wished.lap}/{wished.first_strike()}"
    }
  }
}

test "a wheel that's built from two beats keeps its first strike, and not the last wheel's" {
  tab = open_with("chapel-1", [1, 13], [(14, 14)])
  tab.type("Lap of wheel 1", "9")
  tab.click("Remove wheel 1")
  for beat in [14, 23] { tab.click(cell(beat)) }
  for (lap, wheel) in [(3, "3/2"), (14, "14/5")] {
    tab.type("Lap of wheel 1", "{lap}")
    expect wheel_shown(tab) == wheel
  }
}

test "the first strike that was chosen last counts, whichever tab chose it" {
  tab = open_with("chapel-1", [], [(11, 11)])
  tab.type("Lap of wheel 1", "10")
  other = open_chapel()
  (moves, wheel) = each(
    (["Crank +1", "Add wheel 2"], "11/11"),
    (["First strike of wheel 1, one more", "First strike of wheel 1, one less"], "11/1"),
  )
  for move in moves { other.click(move) }
  tab.click("Lap of wheel 1, one more")
  expect wheel_shown(tab) == wheel
}

test "a move that's dropped doesn't change the beat that was chosen for a wheel" {
  tab = open_with("chapel-1", [], [(11, 11)])
  tab.type("Lap of wheel 1", "10")
  other = open_tab("/?tower=chapel-1", browser: "other")
  build(other, 1, 10, 1)
  other.click("Crank +1")
  miss_what_was_saved(tab, other)
  tab.click(each("First strike of wheel 1, one more", "Lap of wheel 1, one less"))
  tab.click("Lap of wheel 1, one more")
  expect tab.value("Lap of wheel 1") == "11" and tab.value("First strike of wheel 1") == "11"
}
