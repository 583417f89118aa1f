// Sets a rival's lap and first strike. Whatever laps it passes through, it goes on striking on the
// beat that was last chosen for it.
import ../rules/wheel { Wheel }
import ./session

// The choice isn't saved, and lasts only as long as the view that has this helper.
pub helper wheel_setter(axle: Size, wheel: Wheel) {
  // A lap that's too short for this beat shows an earlier one, so it can't be read from the wheel.
  var chosen_beat = wheel.first

  // Only a new first strike, from this tab or another, takes the wheel off that beat. A move that's
  // dropped doesn't move the wheel, and so chooses nothing.
  task follow_the_wheel {
    restart on wheel

    if not wheel.strikes(@chosen_beat) { @chosen_beat = wheel.first }
  }

  pub fn set_lap(lap: Int) { session.mount(axle, Wheel.through(@chosen_beat, lap)) }

  pub fn set_first_strike(beat: Int) { session.mount(axle, Wheel.through(beat, wheel.lap)) }
}
