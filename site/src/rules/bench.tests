import random
import ./level { Level }
import ./puzzle { Puzzle }

pub fn bench_with(wheels: [Wheel]) -> Bench {
  var bench = Bench(wheels.size)
  for axle, wheel in wheels { bench.mount(axle, wheel) }
  bench
}

const four = Wheel { lap: 4, first: 1 }
const six = Wheel { lap: 6, first: 3 }

test "latching each of a tower's wheels as soon as it strikes leads to midnight" {
  tower = Puzzle { level: Level.all[each(0..7)], number: each(1..=10) }.deal()
  var bench = bench_with(tower.wheels)
  for axle, wheel in tower.wheels {
    for _ in 1..wheel.lap {
      if not wheel.strikes(bench.beat) { bench.turn_forward() }
    }

    bench.toggle_latch(axle)
  }

  expect bench.is_fully_latched() and bench.beat == tower.midnight
  expect bench.previous_stop() is none
}

test "a latch catches only on a strike, and lets go if the wheel is changed" {
  var bench = bench_with([four, six])
  bench.toggle_latch(1)
  expect bench.stride() == 1
  bench.toggle_latch(0)
  for _ in 0..2 { bench.turn_forward() }
  bench.toggle_latch(1)
  expect bench.beat == 9 and bench.stride() == 12
  bench.mount(0, Wheel { lap: 5, first: 1 })
  expect bench.stride() == 6
  for _ in 0..2 { bench.turn_back() }
  expect bench.beat == 3
  bench.rewind()
  expect bench.beat == 1 and bench.stride() == 1
}

test "the crank stays where it is at either end" {
  var bench = Bench {
    axles: [Rival { wheel: Wheel { lap: 3, first: 3 }, is_latched: true }],
    beat: 3,
  }

  bench.turn_back()
  expect bench.beat == 3
  bench.beat = 999_999_999_996
  for _ in 0..2 { bench.turn_forward() }
  expect bench.beat == 999_999_999_999
}

// A wheel is back where it began after as many turns as its lap, so a hundred are enough.
fn cranked_by_hand(take bench: Bench) -> Bench? {
  for _ in 0..100 {
    if bench.next_stop() is none { break }
    bench.turn_forward()
    for rival in bench.axles.filter_map(axle => axle) {
      if not rival.is_latched and (bench.beat - rival.wheel.first) % rival.wheel.lap == 0 {
        return bench
      }
    }
  }

  none
}

// Some axles are empty, some laps repeat, some wheels never meet, and some cranks are near the end.
fn drawn_bench(edit rng: random.Rng) -> Bench {
  beat = rng.between(1, 3000) + if rng.chance(0.3) { last_beat - 3000 } else { 0 }
  var bench = Bench { axles: List.filled(rng.between(2, 6), none), beat }
  for axle in 0..bench.axles.size {
    if rng.chance(0.2) { continue }
    strike = if rng.chance(0.5) { beat } else { rng.between(1, 100) }
    bench.mount(axle, Wheel.through(strike, rng.between(3, longest_lap)))
    if rng.chance(0.7) { bench.toggle_latch(axle) }
  }

  bench
}

test "the next strike is where cranking by hand first finds an unlatched wheel striking" {
  var rng = random.new(1), stuck = 0
  for _ in 0..2000 {
    var bench = drawn_bench(edit rng)
    by_hand = cranked_by_hand(bench)
    expect bench.next_strike() == by_hand?.beat
    expected = by_hand else bench
    bench.turn_to_next_strike()
    expect bench == expected
    if by_hand is none { stuck += 1 }
  }

  expect 200 <= stuck <= 1000
}

test "the next strike may be on the very last beat, but no later" {
  var bench = Bench { axles: [none], beat: 999_999_999_998 }
  bench.mount(0, Wheel { lap: 3, first: 3 })
  expect bench.next_strike() == 999_999_999_999
  bench.mount(0, Wheel { lap: 3, first: 1 })
  expect bench.next_strike() is none
}
