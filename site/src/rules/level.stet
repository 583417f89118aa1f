import json { Json }

// The seven kinds of tower. A new stretch burns one of the `candles`, and `par` of them are enough
// to single out the wheels. A slow tower opens with the keeper's log of its first `log_size` beats.
pub table Level | title: Str | wheel_count: Size | shortest_lap: Int | longest_lap: Int | par: Size
    | candles: Size | log_size: Size {
  gatehouse   | "Gatehouse"   | 2 | 5  | 17 | 2 | 4 | 0
  chapel      | "Chapel"      | 3 | 3  | 14 | 2 | 4 | 0
  guildhall   | "Guildhall"   | 4 | 3  | 18 | 3 | 5 | 0
  abbey       | "Abbey"       | 5 | 3  | 24 | 4 | 6 | 0
  cathedral   | "Cathedral"   | 6 | 4  | 31 | 5 | 7 | 0
  lighthouse  | "Lighthouse"  | 3 | 40 | 99 | 2 | 4 | 120
  observatory | "Observatory" | 4 | 40 | 99 | 2 | 4 | 120
}

pub Level is Json

claim every level: Level { level.par < level.candles }

// Every log is the same size, and a wheel's lap tells whether it's a slow tower's. The claim holds
// the table to these.
pub const slow_log_size = 120
pub const shortest_slow_lap = 40

claim every level: Level {
  if level.is_slow() {
    level.log_size == slow_log_size and level.shortest_lap == shortest_slow_lap
  } else {
    level.longest_lap < shortest_slow_lap
  }
}

pub fn Level.is_slow(self) -> Bool { @log_size > 0 }

pub fn Level.allows_lap(self, lap: Int) -> Bool { @shortest_lap <= lap <= @longest_lap }
