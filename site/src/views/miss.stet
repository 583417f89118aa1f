// A wrong call, and what struck on its beat.
import icons { Icon }
import ../rules/tower { Clue }
import ../state/session

pub view Miss(clue: Clue, ...p) {
  <p class="miss" ...><Icon name={icons.bell_off}/>{explain_miss(clue)}</p>
}

fn explain_miss(clue: Clue) -> Text {
  wheel_count = session.game.level.wheel_count
  beat = clue.beat.with_commas()
  if clue.strength == wheel_count {
    "Every wheel struck on beat {beat}, but not for the first time."
  } else {
    "On beat {beat}, {clue.strength} of the {wheel_count} wheels struck."
  }
}
