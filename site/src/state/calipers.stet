// Picking two beats in the notebook builds the wheel that goes round once between them.
import ../rules/wheel { Wheel }
import ./session

// The beat that was picked first, and the one that the pointer or the focus is on.
pub var anchor: Size? = none
var aim: Size? = none

// The wheel that was just built can be taken off again, unless it's since been changed.
var last_built: (Size, Wheel)? = none
pub live can_undo = @last_built is some((axle, wheel)) and session.bench.wheel_on(axle) == wheel

pub live span: Int? = match (@anchor, @aim) {
  (some(from), some(to)) if from != to => (to - from).abs()
  else => none
}

// The wheel that a second pick would build.
pub live draft: Wheel? = match (@anchor, @span) {
  (some(beat), some(lap)) if session.game.level.allows_lap(lap) => Wheel.through(beat, lap)
  else => none
}

pub fn aim_at(beat: Size?) { @aim = beat }

pub fn pick(beat: Size) {
  axle = session.bench.free_axle() else return put_down()
  @aim = beat
  if @anchor is none {
    @anchor = beat
  } else if @anchor == beat {
    put_down()
  } else if @draft is some(wheel) {
    session.mount(axle, wheel)
    @anchor = none
    @last_built = (axle, wheel)
  }
}

pub fn undo() {
  (axle, _) = @last_built else return
  session.change_bench(bench => bench.clear(axle))
  put_down()
}

pub fn put_down() {
  @anchor = none
  @last_built = none
}
