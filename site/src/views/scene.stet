// The night sky and the town, with the tower in the middle.
import random
import ../state/session
import ./steeple { Steeple }

pub view Scene() {
  <aside class="scene sky-{session.puzzle.level.name}" class.awake={session.game.is_won()}>
    <h1>"Midnight " <small>"in the Chime Tower"</small></h1>
    <svg
      class="picture"
      viewBox="-140 0 280 670"
      preserveAspectRatio="xMidYMax meet"
      aria-hidden="true"
    >
      for i, star in stars key i {
        <circle class="star" cx={star.x} cy={star.y} r={star.radius}/>
      }
      <path class="moon" d="M96 26a25 25 0 1 0 22 36a21 21 0 0 1-22-36"/>
      <Steeple/>
      for i, height in house_heights key i { <House x={i * 44 - 264} height={height}/> }
    </svg>
  </aside>
}

type Star { x: Int, y: Int, radius: F64 }

const stars = scatter_stars()

fn scatter_stars() -> List<Star> {
  var rng = random.new(12)
  List.filled_by(110, _ => Star {
    x: rng.between(-560, 200),
    y: rng.between(10, 430),
    radius: 0.4 + rng.float(),
  })
}

const house_heights = [44, 58, 40, 66, 42, 26, 32, 46, 70, 48, 60, 38]

// The windows light up when midnight wakes the town.
view House(x: Int, height: Int) {
  <g transform="translate({x} {670 - height})">
    <path class="house" d="M-1 80V0L22 -20L32 -11V-20H38V-6L45 0V80Z"/>
    <rect class="window" x="10" y="6" width="7" height="10" rx="1"/>
    <rect class="window" x="27" y="6" width="7" height="10" rx="1"/>
  </g>
}
