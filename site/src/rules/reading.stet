// What the tower and the bench do on the beat where the crank stands.
import ./bench { Bench }
import ./game { Game }
import ./wheel { strength }

// Cranking is free, so it mustn't tell the player anything new. `tower` is none on a beat that they
// don't know yet, which isn't the same as a silent one.
pub data Reading { tower: Int?, bench: Int }

pub fn Reading.at_the_crank(game: Game, bench: Bench) -> Reading {
  Reading { tower: game.known_strength(bench.beat), bench: strength(bench.wheels(), bench.beat) }
}
