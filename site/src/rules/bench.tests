import ./level { Level }
import ./puzzle { Puzzle }

pub fn bench_with(wheels: [Wheel]) -> Bench {
  var bench = Bench(wheels.size)
  for axle, wheel in wheels { bench.mount(axle, wheel) }
  bench
}

const four = Wheel { lap: 4, first: 1 }
const six = Wheel { lap: 6, first: 3 }

test "latching each of a tower's wheels as soon as it strikes leads to midnight" {
  tower = Puzzle { level: Level.all[each(0..5)], number: each(1..=10) }.deal()
  var bench = bench_with(tower.wheels)
  for axle, wheel in tower.wheels {
    for _ in 1..wheel.lap {
      if not wheel.strikes(bench.beat) { bench.turn_forward() }
    }

    bench.toggle_latch(axle)
  }

  expect bench.is_fully_latched() and bench.beat == tower.midnight
  expect bench.previous_stop() is none
}

test "a latch catches only on a strike, and lets go if the wheel is changed" {
  var bench = bench_with([four, six])
  bench.toggle_latch(1)
  expect bench.stride() == 1
  bench.toggle_latch(0)
  for _ in 0..2 { bench.turn_forward() }
  bench.toggle_latch(1)
  expect bench.beat == 9 and bench.stride() == 12
  bench.mount(0, Wheel { lap: 5, first: 1 })
  expect bench.stride() == 6
  for _ in 0..2 { bench.turn_back() }
  expect bench.beat == 3
  bench.rewind()
  expect bench.beat == 1 and bench.stride() == 1
}

test "the crank stays where it is at either end" {
  var bench = Bench {
    axles: [Rival { wheel: Wheel { lap: 3, first: 3 }, is_latched: true }],
    beat: 3,
  }

  bench.turn_back()
  expect bench.beat == 3
  bench.beat = 999_999_999_996
  for _ in 0..2 { bench.turn_forward() }
  expect bench.beat == 999_999_999_999
}
