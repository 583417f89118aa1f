// The beats of a stretch or of the log. Each is a button, with a mark for each strike.
import icons { Icon }
import widgets/list_keys
import ../rules/marks { Mark, marks_for, tally }
import ../rules/tower { Clue }
import ../state/calipers
import ../state/playback
import ../state/session

// Tab stops once in a row, and the arrow keys move along it. A row that's new fills in as it's
// played.
pub view Beats(row: HtmlName, clues: [Clue], is_new: Bool = false) {
  // This is a beat and not a position, since the log's beats come and go with the bench's wheels.
  var last_focused: Size? = none
  live current = clues.find_where(clue => clue.beat == @last_focused) else 0

  fn move_focus(event: KeyEvent) {
    move = list_keys.move_for(event.key, :row) else return
    next = list_keys.item_after(move, @current, clues.size, :stop, _ => true) else return
    event.prevent_default()
    Window.focus("beat-{row}-{clues[next].beat}")
  }

  <div
    class="beats"
    on.keydown={move_focus(event)}
    on.pointerleave={if not event.touch { calipers.aim_at(none) }}
  >
    for i, clue in clues key clue.beat {
      <BeatButton
        clue={clue}
        is_to_come={is_new and (playback.playhead?.beat else 0) < clue.beat}
        id="beat-{row}-{clue.beat}"
        tabindex={if i == @current { 0 } else { -1 }}
        on.focus={
          @last_focused = clue.beat
          calipers.aim_at(clue.beat)
        }
      />
    }
  </div>
}

view BeatButton(clue: Clue, is_to_come: Bool, ...button) {
  live marks = marks_for(session.bench, clue)
  live is_drafted = not is_to_come and (calipers.draft?.strikes(clue.beat) else false)

  <button
    class="plain beat"
    class.sounding={playback.playhead?.beat == clue.beat}
    class.to-come={is_to_come}
    class.fits={@is_drafted and @marks.has(:unexplained)}
    class.clashes={@is_drafted and not @marks.has(:unexplained)}
    data-beat={clue.beat}
    aria-label={describe(clue)}
    aria-pressed={calipers.anchor == clue.beat}
    on.pointerenter={calipers.aim_at(clue.beat)}
    on.click={calipers.pick(clue.beat)}
    ...
  >
    <span class="marks">
      for i, mark in @marks key i { <Strike mark={mark}/> }
    </span>
    <span class="beat-number">{short_number(clue.beat)}</span>
  </button>
}

fn describe(clue: Clue) -> Text {
  counts = tally(session.bench, [clue])
  var words = "Beat {clue.beat.with_commas()}: {clue.strength.with_noun("strike", "strikes")}"
  if counts.unexplained > 0 { words += ", {counts.unexplained} unexplained" }
  if counts.extra > 0 { words += ", {counts.extra} extra on the bench" }
  words
}

view Strike(mark: Mark) {
  match mark {
    :unexplained => <span class="mark unexplained"><Icon name={icons.bell}/></span>
    :explained(axle, lap) => <span class="mark explained axle-{axle}">"{lap}"</span>
    :extra(axle, lap) => <span class="mark extra axle-{axle}">"{lap}"</span>
  }
}

// A cell has room for three characters, and its row's heading has the number in full.
fn short_number(beat: Int) -> Text {
  if beat < 1000 { "{beat}" } else { "’{(beat % 100).zero_pad(2)}" }
}
