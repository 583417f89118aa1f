// The crank, which turns the rival wheels to find where they strike together.
import icons { Icon }
import ../rules/appraisal { appraise_for_cranking, prediction }
import ../rules/bench { Bench }
import ../rules/reading { Reading }
import ../rules/tower { Clue, Flaw }
import ../state/moves
import ../state/progress
import ../state/session

pub view Crank() {
  live stride = session.bench.stride().with_commas()

  <div class="crank" class.aligned={prediction(session.bench, session.game.clues()) is not none}>
    <div class="dial" role="status" aria-atomic="true">
      <p class="position">"Bench at beat " <b>{session.bench.beat.with_commas()}</b></p>
      <p class="reading hint">{describe(session.reading)}</p>
    </div>
    <button
      class="ghost icon"
      aria-label="Rewind"
      data-tip="Unlatch, and go back to beat 1"
      on.click={moves.crank(bench => bench.rewind())}
    >
      <Icon name={icons.rotate_ccw}/>
    </button>
    <button
      class="back"
      aria-label="Crank back"
      disabled={session.bench.previous_stop() is none}
      on.click={moves.crank(bench => bench.turn_back())}
    >
      <Icon name={icons.chevron_left}/>
      "Back"
    </button>
    <button
      class="forward"
      disabled={session.bench.next_stop() is none}
      on.click={moves.crank(bench => bench.turn_forward())}
    >
      "Crank +{@stride}"
      <Icon name={icons.chevron_right}/>
    </button>
    <button
      class="next-strike"
      disabled={session.bench.next_strike() is none}
      on.click={moves.crank_to_next_strike()}
    >
      "Next strike"
      <Icon name={icons.chevron_last}/>
    </button>
  </div>
  <p class="crank-hint hint">{advice(session.bench, session.game.clues())}</p>
}

fn describe(reading: Reading) -> Text {
  tower = reading.tower.map(strikes => in_words(strikes)) else "not heard yet"
  "Tower: {tower}. Bench: {in_words(reading.bench)}."
}

fn in_words(strikes: Int) -> Text {
  if strikes == 0 { "silent" } else { strikes.with_noun("strike", "strikes") }
}

fn advice(bench: Bench, clues: [Clue]) -> Text {
  match appraise_for_cranking(bench, clues) {
    :mismatched =>
      "These wheels don't match what you've heard yet. Once they do, crank them to find midnight."
    :incomplete => "The tower has more wheels than this. {finding_the_rest()}"
    :flawed(flaw) => warning(flaw)
    :miscalled(_) => "You've called these wheels' midnight, so they can't be the tower's."
    :plausible => next_step(bench)
  }
}

fn finding_the_rest() -> Text {
  if progress.could_listening_help {
    "Listen further to catch the rest."
  } else {
    "If yours are right, the rest are silent on every beat you've heard."
  }
}

table warning(flaw: Flaw) -> Str {
  :same_lap     => "These wheels repeat a lap, so they can't be the tower's."
  :never_meet   => "These wheels never all strike together, so they can't be the tower's."
  :too_early(_) => "These wheels all strike too early, so they can't be the tower's."
}

fn next_step(bench: Bench) -> Text {
  if bench.stride() == 1 {
    "Crank until a wheel strikes, and latch it. The crank will then stop only on its strikes."
  } else if not bench.is_fully_latched() {
    "What's latched strikes every {bench.stride().with_commas()} beats. Latch the next wheel that joins in."
  } else if bench.previous_stop() is not none {
    "They all strike here, but not for the first time. Crank back."
  } else {
    "This is the first beat on which all your wheels strike."
  }
}
