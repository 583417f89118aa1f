// Picking two beats in the notebook builds the wheel that goes round once between them.
import ../rules/wheel { Wheel }
import ./session

// The beat that was picked first, and the one that the pointer or the focus is on.
pub var anchor: Size? = none
var aim: Size? = none

pub live span: Int? = match (@anchor, @aim) {
  (some(from), some(to)) if from != to => (to - from).abs()
  else => none
}

// The wheel that a second pick would build.
pub live draft: Wheel? = match (@anchor, @span) {
  (some(beat), some(lap)) if session.game.level.allows_lap(lap) => Wheel.through(beat, lap)
  else => none
}

pub fn aim_at(beat: Size?) { @aim = beat }

pub fn pick(beat: Size) {
  @aim = beat
  if @anchor is none {
    @anchor = beat
  } else if @anchor == beat {
    put_down()
  } else if @draft is some(wheel) and session.bench.free_axle() is some(axle) {
    session.mount(axle, wheel)
    put_down()
  }
}

pub fn put_down() { @anchor = none }
