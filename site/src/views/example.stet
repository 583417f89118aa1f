// A worked example, which shows how two wheels add up to what's heard.
import icons { Icon }
import ../rules/stretch { stretch_size }
import ../rules/wheel { Wheel, strength }

const wheels = [Wheel { lap: 3, first: 2 }, Wheel { lap: 4, first: 4 }]

pub view Example() {
  <figure class="example">
    <p class="title">"An example, not this tower"</p>
    <div class="lines" aria-hidden="true">
      for axle, wheel in wheels key axle {
        <div class="line axle-{axle}">
          <small>"Lap of {wheel.lap}"</small>
          for beat in 1..=stretch_size {
            <span class="dot" class.struck={wheel.strikes(beat)}></span>
          }
        </div>
      }
      <div class="line heard">
        <small>"You hear"</small>
        for beat in 1..=stretch_size {
          <span class="bells">
            <small>"{beat}"</small>
            for _ in 0..strength(wheels, beat) { <Icon name={icons.bell}/> }
          </span>
        }
      </div>
    </div>
    <figcaption class="hint">
      "These two wheels first strike together on beat 8, which sounds louder. "
      "In the tower you hear only the bottom line, and midnight is much further off."
    </figcaption>
  </figure>
}
