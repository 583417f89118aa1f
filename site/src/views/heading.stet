// The links to the seven levels, and the open tower's name.
import icons { Icon }
import ../rules/level { Level }
import ../rules/puzzle { Puzzle, PuzzleNumber }
import ../rules/tower { quiet_beats }
import ../state/session

pub view Levels() {
  <nav aria-label="Towers">
    for level in Level.all {
      stars = session.journal.stars_in(level)
      <a
        href="?tower={session.journal.next_in(level).code()}"
        aria-current={if level == session.puzzle.level { "true" }}
      >
        <b>"{level.title} "</b>
        <small>
          "{level.wheel_count} wheels "
          if stars > 0 { <span class="stars">"★ {stars}"</span> }
        </small>
      </a>
    }
  </nav>
}

pub view Heading() {
  live level = session.puzzle.level

  <div class="heading">
    <h2>{session.puzzle.title()}</h2>
    <Neighbor offset={-1} label="Previous {@level.name}"/>
    <Neighbor offset={1} label="Next {@level.name}"/>
    <p class="brief">
      <b>"{@level.wheel_count} hidden wheels"</b>
      " each strike the chime once a lap. Their laps are all different, "
      <b>"from {@level.shortest_lap} to {@level.longest_lap} beats"</b>
      ". Midnight is the first beat on which they all strike together. "
      "It always comes, and only after beat {quiet_beats}. When is it?"
    </p>
  </div>
}

view Neighbor(offset: Int, label: Str) {
  number = PuzzleNumber.of(session.puzzle.number + offset) else return
  neighbor = Puzzle { ..session.puzzle, number }

  <a
    class="button ghost icon small"
    href="?tower={neighbor.code()}"
    aria-label={label}
    data-tip={label}
  >
    <Icon name={if offset < 0 { icons.chevron_left } else { icons.chevron_right }}/>
  </a>
}
