// A picture of a wheel, with a tooth for each beat of its lap, or for every three if it's slow. It
// strikes when its peg is at the top.
import math { tau }
import ../rules/level { shortest_slow_lap }
import ../rules/wheel { Wheel }

pub view Gear(wheel: Wheel, beat: Size, ...svg) {
  <svg
    class="gear"
    class.striking={wheel.strikes(beat)}
    viewBox="-50 -54 100 100"
    aria-hidden="true"
    ...
  >
    <Rotor key={wheel.lap} lap={wheel.lap} phase={wheel.phase(beat)}/>
    <circle class="hub" r="17"/>
    <text class="lap" y="8">"{wheel.lap}"</text>
    <path class="hammer" d="M-7 -54H7L0 -44Z"/>
  </svg>
}

view Rotor(lap: Int, phase: Int) {
  // This goes on counting past a whole lap, or the wheel would spin backward at each strike.
  var teeth_turned = phase

  task follow_phase {
    restart on phase

    ahead = (phase - @teeth_turned).floor_mod(lap)
    @teeth_turned += if ahead * 2 <= lap { ahead } else { ahead - lap }
  }

  <g class="rotor" style.rotate="{(F64(@teeth_turned) * 360.0 / F64(lap)).round()}deg">
    <g class="teeth"><circle r="34"/><polygon points={outline(teeth_for(lap))}/></g>
    <circle class="peg" cy="-29" r="7"/>
  </g>
}

// With a tooth for each beat, a slow wheel would blur into a disc.
fn teeth_for(lap: Int) -> Int {
  if lap < shortest_slow_lap { lap } else { lap / 3 }
}

// Each corner of a tooth is a fraction of the way to the next tooth, and a distance from the hub.
// A wheel with fewer than ten teeth has wider gaps instead of wider teeth.
const tooth = [(-0.3, 34.0), (-0.17, 43.0), (0.17, 43.0), (0.3, 34.0)]

fn outline(teeth: Int) -> Text {
  var points = ""
  for i in 0..teeth {
    for (offset, radius) in tooth {
      angle = tau * (F64(i) / F64(teeth) + offset / F64(max(teeth, 10)))
      points.add("{(radius * angle.sin()).to_fixed(1)},{(-radius * angle.cos()).to_fixed(1)} ")
    }
  }

  points
}
