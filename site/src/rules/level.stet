import json { Json }

// The five kinds of tower. A new stretch burns one of the `candles`, and `par` of them are enough
// to single out the wheels.
pub table Level | title: Str | wheel_count: Size | shortest_lap: Int | longest_lap: Int | par: Size
    | candles: Size {
  gatehouse | "Gatehouse" | 2 | 5 | 17 | 2 | 4
  chapel    | "Chapel"    | 3 | 3 | 14 | 2 | 4
  guildhall | "Guildhall" | 4 | 3 | 18 | 3 | 5
  abbey     | "Abbey"     | 5 | 3 | 24 | 4 | 6
  cathedral | "Cathedral" | 6 | 4 | 31 | 5 | 7
}

pub Level is Json

claim every level: Level { level.par < level.candles }

pub fn Level.allows_lap(self, lap: Int) -> Bool { @shortest_lap <= lap <= @longest_lap }
