// One visit to a tower: what's been heard, what it cost, and the calls of midnight.
import ./level { Level }
import ./stretch { Beat, Stretch }
import ./tower { Clue, Tower, quiet_beats }
import ./wheel { all_strike, strength }

part secrecy

pub const calls_allowed = 3

pub type Game {
  pub readonly level: Level,
  // This is the secret. The page learns of it only through the methods here.
  tower: Tower,
  // Each of these cost a candle. They're in the order that they were heard.
  pub readonly stretches: List<Stretch> = [],
  pub readonly calls: List<Beat> = [],
  pub readonly gave_up: Bool = false,
}
  claim @stretches.size <= @level.candles
  claim @calls.size <= calls_allowed
  // No move changes the tower or takes back a candle or a call, and none changes a finished game.
  claim every method {
    @level == old @level
      and identical(@tower, old @tower)
      and @stretches.starts_with(old @stretches)
      and @calls.starts_with(old @calls)
      and if old @is_over() { identical(self, old self) }
  }

pub fn Game.new(level: Level, tower: Tower) -> Game {
  // A log burns no candle, and so doesn't count toward par.
  claim result.candles_left() == level.candles and result.stretches.is_empty()

  Game { level, tower }
}

pub fn Game.restored(
  level: Level,
  tower: Tower,
  stretches: [Stretch],
  calls: [Beat],
  gave_up: Bool,
) -> Game {
  require stretches.size <= level.candles and calls.size <= calls_allowed

  Game { level, tower, stretches, calls, gave_up }
}

pub fn Game.revealed_tower(self) -> read Tower? {
  claim if @is_over() { result == @tower } else { result is none }

  if @is_over() { @tower } else { none }
}

// Claims in other files may speak of the tower, though their code can't.
pub spec fn Game.hidden_tower(self) -> Tower { @tower }

pub fn Game.candles_left(self) -> Int {
  claim result + @stretches.size == @level.candles and result >= 0

  @level.candles - @stretches.size
}

pub fn Game.calls_left(self) -> Int {
  claim result == 3 - @calls.size

  calls_allowed - @calls.size
}

pub fn Game.is_won(self) -> Bool {
  claim result == any call in @calls { call == @tower.midnight }

  @calls.any(call => call == @tower.midnight)
}

pub fn Game.is_over(self) -> Bool {
  claim result == (@calls.size == 3 or @gave_up or any call in @calls { call == @tower.midnight })

  @is_won() or @calls_left() == 0 or @gave_up
}

// The keeper's log, which is empty unless the tower is slow.
pub fn Game.log(self) -> List<Clue> {
  claim result.size == if @level is :lighthouse | :observatory { 120 } else { 0 }
  claim every i, clue in result { clue.beat == i + 1 and @is_true(clue) }

  @tower.hear_up_to(@level.log_size)
}

pub fn Game.has_heard(self, beat: Int) -> Bool {
  spec is_logged = @level is :lighthouse | :observatory and 1 <= beat <= 120
  claim result
    == (is_logged or any stretch in @stretches { stretch.start <= beat < stretch.start + 12 })

  1 <= beat <= @level.log_size or @stretches.any(stretch => stretch.has(beat))
}

// A stretch is free if it holds nothing new, even if its beats were heard in two pieces.
pub fn Game.is_free(self, stretch: Stretch) -> Bool {
  claim result == every beat in stretch.start..stretch.start + 12 { @has_heard(beat) }

  for beat in stretch.start..=stretch.last() {
    if not @has_heard(beat) { return false }
  }

  true
}

// While the game is on, a stretch that hasn't been paid for has no clues.
pub fn Game.clues_in(self, stretch: Stretch) -> List<Clue> {
  claim if @is_free(stretch) or @is_over() {
    result == @tower.hear(stretch)
  } else {
    result.is_empty()
  }

  if @is_free(stretch) or @is_over() { @tower.hear(stretch) } else { [] }
}

// While the game is on, this is none for a beat that's been neither heard nor called.
pub fn Game.known_strength(self, beat: Size) -> Int? {
  claim (result is not none) == (@has_heard(beat) or @was_miscalled(beat) or @is_over())
  claim if result is some(strikes) { strikes == @tower.wheels.count(wheel => wheel.strikes(beat)) }

  is_known = @has_heard(beat) or @calls.any(call => call == beat) or @is_over()
  if is_known { strength(@tower.wheels, beat) } else { none }
}

pub fn Game.can_hear_more(self) -> Bool { @candles_left() > 0 and not @is_over() }

pub type Hearing = replay | fresh | refused

pub fn Game.listen(edit self, stretch: Stretch) -> Hearing {
  // A replay is never refused or charged for, even with no candles or after the game has ended.
  claim if old @stretches.has(stretch) { result == :replay }
  claim (result == :replay) == old @is_free(stretch)
  claim (result == :fresh) == old (not @is_free(stretch) and @candles_left() > 0 and not @is_over())
  claim (result == :refused) == old (not @is_free(stretch) and not @can_hear_more())
  claim if result != :fresh { identical(self, old self) }
  claim if result == :fresh { @stretches == old @stretches + [stretch] }
  claim identical(self, Game { ..old self, stretches: @stretches })
  claim if result == :fresh { @candles_left() == old @candles_left() - 1 }

  if @is_free(stretch) { return :replay }
  if not @can_hear_more() { return :refused }
  @stretches.push(stretch)
  :fresh
}

// A call is `spared`, and isn't counted, if there's a reason to spare it.
pub type Verdict = midnight | wrong | spared | too_late

pub fn Game.call(edit self, beat: Beat) -> Verdict {
  spec is_first_full_strike = all_strike(old @tower.wheels, beat)
    and every earlier in 1..beat { not all_strike(old @tower.wheels, earlier) }
  claim (result == :midnight) == (is_first_full_strike and not old @is_over())
  claim @is_won() == (old @is_won() or result == :midnight)
  claim if result is :spared | :too_late { identical(self, old self) }
  claim identical(self, Game { ..old self, calls: @calls })

  // Just these calls are spared. Any other that's made in time costs exactly one.
  claim (result == :too_late) == old @is_over()
  claim (result == :spared) == old (not @is_over() and not @leaves_open(beat))
  claim if result is :midnight | :wrong {
    @calls == old @calls + [beat] and @calls_left() == old @calls_left() - 1
  }

  // The true midnight is never spared, and wins while the game is on.
  claim if beat == old @tower.midnight and not old @is_over() { result == :midnight }

  // Nobody pays twice for one beat, or loses with a call in hand.
  claim if old @calls.has(beat) { @calls_left() == old @calls_left() }
  claim if result == :wrong { @is_over() == (old @calls_left() == 1) }

  if @is_over() { return :too_late }
  if @reason_to_spare(beat) is not none { return :spared }
  @calls.push(beat)
  if beat == @tower.midnight { :midnight } else { :wrong }
}

// Midnight is after beat 60, every wheel strikes on it, and they never all strike earlier. A beat
// is open if it hasn't been called, and no strength that the page can show goes against that.
spec fn Game.leaves_open(self, beat: Beat) -> Bool {
  beat > 60 and not @calls.has(beat) and every heard in 1..=beat {
    if @known_strength(heard) is some(strikes) {
      (strikes == @tower.wheels.size) == (heard == beat)
    }
  }
}

pub type ReasonToSpare = too_early | heard_to_miss | after_full_strike(beat: Size)

// The first of the reasons that shows this beat not to be midnight.
pub fn Game.reason_to_spare(self, beat: Beat) -> ReasonToSpare? {
  spec has_missed = @calls.has(beat)
    or (@has_heard(beat) and any wheel in @tower.wheels { not wheel.strikes(beat) })
  claim if not @is_over() { (result is none) == @leaves_open(beat) }
  claim (result is some(:too_early)) == (beat <= 60)
  claim (result is some(:heard_to_miss)) == (beat > 60 and has_missed)
  claim if result is some(:after_full_strike(full)) {
    full < beat
      and @heard_all_strike(full)
      and every earlier in 1..full { not @heard_all_strike(earlier) }
  }

  if beat <= quiet_beats { return :too_early }
  if @calls.has(beat) or (@has_heard(beat) and not all_strike(@tower.wheels, beat)) {
    return :heard_to_miss
  }

  full_strikes = @clues().filter(clue => clue.strength == @tower.wheels.size)
  earliest = try full_strikes.map(clue => clue.beat).min()
  if earliest < beat { :after_full_strike(earliest) } else { none }
}

spec fn Game.heard_all_strike(self, beat: Size) -> Bool {
  (@has_heard(beat) or @was_miscalled(beat)) and all_strike(@tower.wheels, beat)
}

pub fn Game.give_up(edit self) {
  claim identical(self, Game { ..old self, gave_up: @gave_up }) and @is_over()

  if not @is_over() { @gave_up = true }
}

// A wrong call is a clue too, since the tower sounds its beat.
pub fn Game.wrong_calls(self) -> List<Clue> {
  claim every clue in result {
    clue.is_miss and @was_miscalled(clue.beat) and @is_true(clue)
  }

  // Each is listed once, in the order that they were paid for, whether or not the game is over.
  claim result.map(clue => clue.beat) == @calls.filter(call => call != @tower.midnight)

  wrong = @calls.filter(call => call != @tower.midnight)
  wrong.map(beat => Clue { beat, strength: strength(@tower.wheels, beat), is_miss: true })
}

spec fn Game.was_miscalled(self, beat: Int) -> Bool {
  beat != @tower.midnight and any call in @calls { call == beat }
}

spec fn Game.is_true(self, clue: Clue) -> Bool {
  clue.strength == @tower.wheels.count(wheel => wheel.strikes(clue.beat))
    and if clue.is_miss { @was_miscalled(clue.beat) }
}

pub fn Game.clues(self) -> List<Clue> {
  // The clues are true, and are about every beat that the player has heard and no other.
  claim every clue in result {
    @is_true(clue) and (@has_heard(clue.beat) or @was_miscalled(clue.beat))
  }

  claim every beat: Size {
    if @has_heard(beat) or @was_miscalled(beat) {
      any clue in result { clue.beat == beat }
    }
  }

  heard = @stretches.flat_map(stretch => @tower.hear(stretch))
  prove every stretch in @stretches {
    every beat in stretch.start..stretch.start + 12 {
      any clue in heard { clue.beat == beat }
    }
  } by {
    prove heard.has(@tower.hear(stretch)[beat - stretch.start])
  }

  log = @log()
  prove every beat in 1..=@level.log_size {
    any clue in log { clue.beat == beat }
  } by {
    prove log[beat - 1].beat == beat
  }

  log + heard + @wrong_calls()
}

pub fn Game.first_unheard_beat(self) -> Beat {
  claim not @has_heard(result) and every earlier in 1..result { @has_heard(earlier) }

  var beat = 1
  while @has_heard(beat) { beat += 1 }
  beat
}

pub type Star = found | first_call | within_par

pub fn Game.has_earned(self, star: Star) -> Bool {
  @is_won() and match star {
    :found => true
    :first_call => @calls.size == 1
    :within_par => @stretches.size <= @level.par
  }
}

pub fn Game.stars(self) -> Int {
  claim (result == 0) == not @is_won()
  claim (result == 1) == (@is_won() and @calls.size > 1 and @stretches.size > @level.par)
  claim (result == 3) == (@is_won() and @calls.size == 1 and @stretches.size <= @level.par)
  claim 0 <= result <= 3

  Star.all.count(star => @has_earned(star))
}
