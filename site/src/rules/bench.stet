// The player's rival wheels, and the crank that turns them.
//
// The crank is the sieve for the Chinese remainder theorem. Once a wheel is latched, the crank only
// stops on beats where it strikes, so each latch makes the steps longer.
import json { Json }
import ./stretch { Beat, Stretch, last_beat }
import ./wheel { Wheel, all_strike, strength, unison }

pub const longest_lap = 99

pub data Rival { wheel: Wheel, is_latched: Bool = false } where wheel.lap <= longest_lap

// An axle may be empty. `beat` is where the crank stands.
pub type Bench { pub readonly axles: List<Rival?>, pub readonly beat: Beat = 1 }
  claim latches_hold(@axles, @beat)

pub Rival is Json
pub Bench is Json

fn latches_hold(axles: [Rival?], beat: Size) -> Bool {
  claim result == every axle in axles {
    if is_latched(axle) { is_striking(axle, beat) }
  }

  axles.all(axle => match axle {
    some(rival) if rival.is_latched => rival.wheel.strikes(beat)
    else => true
  })
}

spec fn is_latched(axle: Rival?) -> Bool { axle is some(rival) and rival.is_latched }

spec fn is_striking(axle: Rival?, beat: Size) -> Bool {
  axle is some(rival) and rival.wheel.strikes(beat)
}

spec fn has_same_wheels(a: Bench, b: Bench) -> Bool {
  a.axles.size == b.axles.size and every i, axle in a.axles { axle?.wheel == b.axles[i]?.wheel }
}

spec fn differs_only_on(axle: Int, a: Bench, b: Bench) -> Bool {
  a.beat == b.beat
    and a.axles.size == b.axles.size
    and every other in 0..a.axles.size { other == axle or a.axles[other] == b.axles[other] }
}

pub fn Bench.new(axle_count: Size) -> Bench { Bench { axles: List.filled(axle_count, none) } }

// How many rivals strike on a beat, read straight from the axles.
pub spec fn rivals_striking(axles: [Rival?], beat: Size) -> Int {
  axles.count(axle => is_striking(axle, beat))
}

pub fn Bench.wheels(self) -> List<Wheel> {
  // Each wheel is listed as often as it's mounted, whether or not it's latched.
  claim every wheel: Wheel {
    result.count(listed => listed == wheel) == @axles.count(axle => axle?.wheel == wheel)
  }

  claim every beat: Size { strength(result, beat) == rivals_striking(@axles, beat) }

  @axles.filter_map(axle => axle?.wheel)
}

pub fn Bench.wheel_on(self, axle: Size) -> Wheel? { (try @axles.get(axle))?.wheel }

pub fn Bench.free_axle(self) -> Size? { @axles.find_where(axle => axle is none) }

pub fn Bench.is_fully_latched(self) -> Bool {
  claim result == every axle in @axles { is_latched(axle) }

  @axles.all(axle => axle?.is_latched else false)
}

pub fn Bench.strengths(self, stretch: Stretch) -> List<Int> {
  claim result.size == 12
  claim every i, strikes in result { strikes == rivals_striking(@axles, stretch.start + i) }

  wheels = @wheels()
  stretch.beats().map(beat => strength(wheels, beat))
}

// The beats of a stretch on which some rival strikes.
pub fn Bench.strikes_in(self, stretch: Stretch) -> List<Size> {
  claim result == stretch.beats().filter(beat => rivals_striking(@axles, beat) > 0)

  wheels = @wheels()
  stretch.beats().filter(beat => strength(wheels, beat) > 0)
}

pub fn Bench.mount(edit self, axle: Size, wheel: Wheel) {
  require wheel.lap <= longest_lap
  claim @axles[axle] == Rival { wheel, is_latched: false } and differs_only_on(axle, self, old self)

  @axles[axle] = Rival { wheel }
}

pub fn Bench.clear(edit self, axle: Size) {
  claim @axles[axle] is none and differs_only_on(axle, self, old self)

  @axles[axle] = none
}

// A latch only catches on a wheel that's striking.
pub fn Bench.toggle_latch(edit self, axle: Size) {
  claim is_latched(@axles[axle])
    == old (is_striking(@axles[axle], @beat) and not is_latched(@axles[axle]))
  claim has_same_wheels(self, old self) and differs_only_on(axle, self, old self)

  rival = @axles[axle] else return
  @axles[axle] = Rival { ..rival, is_latched: not rival.is_latched and rival.wheel.strikes(@beat) }
}

pub fn Bench.latch_all_striking(edit self) {
  claim every axle in @axles { is_latched(axle) == is_striking(axle, @beat) }
  claim @beat == old @beat and has_same_wheels(self, old self)

  for axle in 0..@axles.size {
    if @axles[axle]?.is_latched == false { @toggle_latch(axle) }
  }
}

fn Bench.latched_wheels(self) -> List<Wheel> {
  claim every beat: Size { all_strike(result, beat) == latches_hold(@axles, beat) }

  var wheels = List<Wheel>()
  for axle in @axles {
    if axle is some(rival) and rival.is_latched { wheels.push(rival.wheel) }
  }

  wheels
}

// The beats on which the crank may stop.
fn Bench.stops(self) -> Wheel {
  claim every beat: Size { result.strikes(beat) == latches_hold(@axles, beat) }

  unison(@latched_wheels()) else panic("the latched wheels are all striking now")
}

pub fn Bench.stride(self) -> Int { @stops().lap }

pub fn Bench.next_stop(self) -> Beat? {
  claim if result is none {
    every later in @beat + 1..=last_beat { not latches_hold(@axles, later) }
  }

  claim if result is some(stop) { stop > @beat and latches_hold(@axles, stop) }
  claim if result is some(stop) { stop == @beat + @stride() }
  claim if result is some(stop) {
    every passed in @beat + 1..stop { not latches_hold(@axles, passed) }
  }

  Beat.of(@beat + @stride())
}

pub fn Bench.previous_stop(self) -> Beat? {
  claim if result is some(stop) { stop < @beat and latches_hold(@axles, stop) }
  claim every passed in (result else 0) + 1..@beat { not latches_hold(@axles, passed) }

  Beat.of(@beat - @stride())
}

pub fn Bench.turn_forward(edit self) {
  claim @beat == old (@next_stop() else @beat)
  claim identical(self, Bench { ..old self, beat: @beat })

  @beat = @next_stop() else return
}

pub fn Bench.turn_back(edit self) {
  claim @beat == old (@previous_stop() else @beat)
  claim identical(self, Bench { ..old self, beat: @beat })

  @beat = @previous_stop() else return
}

// The crank can stop on this beat, and there's a wheel to latch there.
spec fn another_joins_in(axles: [Rival?], beat: Size) -> Bool {
  latches_hold(axles, beat)
    and any axle in axles { is_striking(axle, beat) and not is_latched(axle) }
}

// Where turning the crank by hand would first find an unlatched wheel striking.
pub fn Bench.next_strike(self) -> Beat? {
  claim if result is some(strike) { strike > @beat and another_joins_in(@axles, strike) }
  claim every passed in @beat + 1..(result else last_beat + 1) {
    not another_joins_in(@axles, passed)
  }

  stops = @stops()
  var nearest = last_beat + 1
  for at, axle in @axles {
    invariant @beat < nearest <= last_beat + 1
    invariant nearest > last_beat or another_joins_in(@axles, nearest)
    invariant every passed in @beat + 1..nearest {
      every tried in @axles[..at] {
        not (stops.strikes(passed) and is_striking(tried, passed) and not is_latched(tried))
      }
    }

    rival = axle else continue
    if rival.is_latched { continue }
    joint = stops.meeting(rival.wheel) else continue
    nearest = min(nearest, joint.strike_after(@beat))
  }

  Beat.of(nearest)
}

pub fn Bench.turn_to_next_strike(edit self) {
  claim @beat == old (@next_strike() else @beat)
  claim identical(self, Bench { ..old self, beat: @beat })

  @beat = @next_strike() else return
}

// A player who cranks one stop too far can always get back.
pub proof fn turning_back_undoes_a_turn(bench: Bench) {
  claim if bench.next_stop() is not none { turned_forward_and_back(bench) == bench }
}

spec fn turned_forward_and_back(bench: Bench) -> Bench {
  var turned = bench
  turned.turn_forward()
  turned.turn_back()
  turned
}

pub fn Bench.rewind(edit self) {
  claim @beat == 1 and has_same_wheels(self, old self)
  claim every axle in @axles { not is_latched(axle) }

  @axles = @axles.map(axle => axle.map(rival => Rival { wheel: rival.wheel }))
  @beat = 1
}
