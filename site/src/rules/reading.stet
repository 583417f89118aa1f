// What the tower and the bench do on the beat where the crank stands.
import ./bench { Bench, rivals_striking }
import ./game { Game, are_alike }
import ./wheel { strength }

// Cranking is free, so it mustn't tell the player anything new. `tower` is none on a beat that they
// don't know yet, which isn't the same as a silent one.
pub data Reading { tower: Int?, bench: Int }

pub fn Reading.at_the_crank(game: Game, bench: Bench) -> Reading {
  claim (result.tower is not none)
    == (game.has_heard(bench.beat) or game.calls.has(bench.beat) or game.is_over())
  claim if result.tower is some(strikes) {
    strikes == game.hidden_tower().wheels.count(wheel => wheel.strikes(bench.beat))
  }

  claim result.bench == rivals_striking(bench.axles, bench.beat)

  Reading { tower: game.known_strength(bench.beat), bench: strength(bench.wheels(), bench.beat) }
}

// Whatever is on the bench, and wherever it's cranked to, that can't stand in for a candle or a
// call.
pub proof fn cranking_tells_no_towers_apart(a: Game, b: Game, bench: Bench) {
  require are_alike(a, b)
  claim Reading.at_the_crank(a, bench) == Reading.at_the_crank(b, bench)
}
