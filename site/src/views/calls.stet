// The panel in which the player names midnight.
import icons { Icon }
import widgets/dialog
import ../rules/appraisal
import ../rules/game { ReasonToSpare }
import ../rules/stretch { Beat }
import ../rules/tower { quiet_beats }
import ../rules/typed_beat { TypedBeat }
import ../state/moves
import ../state/session
import ./beat_field { BeatField }
import ./miss { Miss }

pub view Calls() {
  <section class="panel" aria-labelledby="calls-title">
    <header>
      <h3 id="calls-title">"Name the hour"</h3>
      <p class="calls hint">"{session.game.calls_left().with_noun("call", "calls")} left"</p>
      <button class="ghost small" on.click={ask_to_give_up()}>"Give up"</button>
    </header>
    <CallForm/>
    for clue in session.game.wrong_calls() key clue.beat { <Miss clue={clue} role="alert"/> }
  </section>
}

view CallForm() {
  var entry: TypedBeat? = none
  var offered: Beat? = none
  var spared_call: Beat? = none
  live prediction = appraisal.prediction(session.bench, session.game.clues())

  // An offer leaves the form when the bench no longer makes it. What the player typed stays.
  task copy_prediction {
    restart on @prediction

    if @prediction is not none or @entry?.beat == @offered {
      @entry = @prediction.map(beat => TypedBeat { beat })
    }

    @offered = @prediction
  }

  fn call() {
    chosen = @entry?.beat else return
    if moves.call(chosen) == :spared { @spared_call = chosen }
  }

  <form on.submit={call()}>
    <BeatField id="call" label="Midnight is beat" entry={edit @entry}/>
    <button class.primary={@entry is not none}>
      <Icon name={icons.bell_ring}/>"Call midnight"
    </button>
  </form>
  if @spared_call is some(beat)
      and @entry?.beat == beat
      and session.game.reason_to_spare(beat) is some(reason) {
    <p class="spared hint" role="status">
      "{explain_sparing(beat, reason)} That call wasn't counted."
    </p>
  }
}

fn explain_sparing(beat: Beat, reason: ReasonToSpare) -> Text {
  match reason {
    :too_early => "Midnight always comes after beat {quiet_beats}."
    :heard_to_miss => "You've already heard that beat {beat.with_commas()} isn't midnight."
    :after_full_strike(full) =>
      "Every wheel struck on beat {full.with_commas()}, so midnight can't be later."
  }
}

action ask_to_give_up() {
  skip if running

  detail = "You'll see the wheels, and this tower will be over."
  if await dialog.confirm("Give up?", detail: detail, accept: "Show the wheels") { moves.give_up() }
}
