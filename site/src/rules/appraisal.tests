import random
import test_tabs { css }
import ../helpers { SilentSpeaker, latch_all, open_puzzle, text_of }
import ../sound/speaker { Speaker }
import ./by_hand { rings }
import ./puzzle { Puzzle }
import ./stretch { Stretch }
import ./suspects { wheels_of }
import ./wheel { Wheel, strength }

with test_tabs, Speaker = SilentSpeaker {}

type Kind = same_lap | never_meet | too_early | lawful

// Three of a chapel's wheels have begun again by the last beat that this tries.
fn first_meeting(wheels: [Wheel]) -> Int? {
  for beat in 1..=14 * 14 * 14 {
    if wheels.all(wheel => rings(wheel, beat)) { return beat }
  }

  none
}

fn kind_of(wheels: [Wheel]) -> Kind {
  if Set.of(wheels.map(wheel => wheel.lap)).size < wheels.size { return :same_lap }
  beat = first_meeting(wheels) else return :never_meet
  if beat <= 60 { :too_early } else { :lawful }
}

// Every full bench in a chapel that matches the clues, including those with copies of a wheel.
fn matching_benches(clues: [Clue]) -> List<List<Wheel>> {
  wheels = wheels_of(:chapel)
    .filter(wheel => clues.all(clue => clue.strength > 0 or not wheel.strikes(clue.beat)))
  var benches = List<List<Wheel>>()
  for i, a in wheels {
    for j, b in wheels[..i + 1] {
      for c in wheels[..j + 1] {
        fits = clues.all(clue => strength([a, b, c], clue.beat) == clue.strength)
        if fits { benches.push([a, b, c]) }
      }
    }
  }

  benches
}

// Some kinds are rare, so this goes on through the chapels until one allows such a bench.
fn find_bench(kind: Kind, stretch: Stretch, edit rng: random.Rng) -> (Puzzle, List<Wheel>) {
  for number in rng.between(1, 250)..1000 {
    puzzle = Puzzle { level: :chapel, number }
    benches =
      matching_benches(puzzle.deal().hear(stretch)).filter(wheels => kind_of(wheels) == kind)
    if not benches.is_empty() { return (puzzle, benches[rng.below(benches.size)]) }
  }

  panic("no chapel allows such a bench")
}

test "the page encourages a full, matching bench just when it could be a tower's" {
  set_time_limit(300s)
  kind = Kind.all[each(0..4)]
  var rng = random.stream(each(1..=6), Int(kind))
  stretch = Stretch { start: rng.between(1, 250) }
  (puzzle, wheels) = find_bench(kind, stretch, edit rng)
  tab = open_puzzle(puzzle, [stretch.start], wheels)
  meeting = first_meeting(wheels)
  if meeting is not none { latch_all(tab) }

  is_lawful = kind == :lawful
  expect text_of(tab, ".calipers").contains(match kind {
    :same_lap => "but two have the same lap."
    :never_meet => "but they never all strike together."
    :too_early => "but they all strike on beat {meeting else 0}."
    :lawful => "The crank will find their midnight."
  })

  expect text_of(tab, ".crank-hint").ends_with("can't be the tower's.") == not is_lawful
  expect (tab.count(css(".aligned")) == 1) == is_lawful
  expect tab.value("Midnight is beat").to_int() == if is_lawful { meeting } else { none }
}
