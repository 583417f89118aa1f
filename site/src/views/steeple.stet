// The tower itself. Its bell swings and its clock moves in time with the sound, and it has a hatch
// for each wheel, which opens when the game is over.
import ../state/playback
import ../state/session
import ./gear { Gear }

pub view Steeple() {
  <Masonry/>
  <Bell/>
  <ClockFace/>
  <Hatches/>
}

view Masonry() {
  <path class="vane" d="M0 30V4M-9 12H11L6 8M11 12L6 16"/>
  <path class="roof" d="M0 20Q14 92 70 132H-70Q-14 92 0 20"/>
  <path class="moonlit" d="M0 20Q14 92 70 132H22Q4 90 0 20"/>
  <path class="roof" d="M-68 420L-84 450V540L-96 565V670H96V565L84 540V450L68 420Z"/>
  <path class="stone" d="M-60 132H60V250H68V670H-68V250H-60Z"/>
  <path class="moonlit" d="M48 132H60V250H68V670H56V250H48Z"/>
  for course in 0..25 {
    <path
      class="mortar"
      d="M-68 {266 + course * 16}H68M{course % 2 * 17 - 60} {266 + course * 16}v16m34 0v-16m34 0v16m34 0v-16"
    />
  }
  <path class="ledge" d="M-78 248V226L-71 196L-64 226V248ZM78 248V226L71 196L64 226V248Z"/>
  <path class="ledge" d="M-72 128H72V137H-72ZM-80 245H80V254H-80ZM-75 384H75V392H-75Z"/>
  <path class="opening" d="M-42 244V188a42 42 0 0 1 84 0V244Z"/>
}

// The bell sends out a ring for each wheel that strikes.
view Bell() {
  live beat = playback.tower_beat else 0
  live strikes = if @beat == 0 { 0 } else { session.game.known_strength(@beat) else 0 }

  <g transform="translate(0 164)" key={@beat}>
    for ring in 0..@strikes { <circle class="ring" cy="34" r={44 + ring * 13}/> }
    <g class="bell" class.swinging={@strikes > 0}>
      <path class="vane" d="M0 -17V6"/>
      <circle cy="61" r="6" fill="#9c7429"/>
      <path d="M0 3C-17 3-19 18-20 31S-27 50-31 54V59H31V54C27 50 21 44 20 31S17 3 0 3"/>
      <path class="shine" d="M8 12C14 18 11 34 18 46M-27 52H27"/>
    </g>
  </g>
}

// The long hand counts off the twelve beats of a stretch, and waits at five to midnight.
view ClockFace() {
  live hour = match playback.playhead {
    some(now) if now.piece != :bench => now.beat - now.stretch.start + 1
    else => if session.game.is_over() { 12 } else { 11 }
  }

  <g transform="translate(0 319)">
    <circle class="face" r="54"/>
    for i, numeral in numerals key i {
      <text class="numeral" y="-39" transform="rotate({(i + 1) * 30})">{numeral}</text>
    }
    <circle class="dial" r="35"/>
    <path class="hand" d="M-3.5 6L0 -25L3.5 6Z"/>
    <path class="hand long" d="M-2.5 10L0 -38L2.5 10Z" style.rotate="{@hour * 30}deg"/>
    <circle class="hand" r="4.5"/>
  </g>
}

const numerals = ["I", "II", "III", "IV", "V", "VI", "VII", "VIII", "IX", "X", "XI", "XII"]

// The hatches are in pairs, and an odd one goes in the middle.
view Hatches() {
  count = session.game.level.wheel_count

  for i in 0..count {
    x = if i % 2 == 1 { 31 } else if i + 1 < count { -31 } else { 0 }
    <g transform="translate({x} {432 + i / 2 * 63})">
      <circle class="opening" r="28"/>
      if session.game.revealed_tower() is some(tower) {
        <Gear
          class="works"
          wheel={tower.wheels[i]}
          beat={playback.revealed_beat(tower)}
          x="-28"
          y="-30"
          width="56"
          height="56"
        />
      } else {
        <circle class="shutter" r="25"/>
        <path class="mortar" d="M-14 -21V21M14 -21V21"/>
        <text class="question" y="9">"?"</text>
      }
    </g>
  }
}
