// The panel in which the player spends candles, and reads what they've heard.
import icons { Icon }
import ../rules/stretch { Beat, Stretch }
import ../rules/typed_beat { TypedBeat }
import ../state/moves
import ../state/playback
import ../state/progress { most_suspects }
import ../state/session
import ./beat_field { BeatField }
import ./notebook { Notebook }

pub view Listening() {
  <section class="panel" aria-labelledby="listening-title">
    <header>
      <h3 id="listening-title">"Listen to the tower"</h3>
      <Candles/>
    </header>
    if not session.game.is_over() { <JumpForm/> }
    <Notebook/>
    if progress.suspects is some(count) { <Suspects count={count}/> }
  </section>
}

view Candles() {
  live left = session.game.candles_left()

  <div class="candlestick hint">
    <div>
      <p class="candles">"{@left.with_noun("candle", "candles")} left"</p>
      <p class="par">"Par is {session.game.level.par} burned"</p>
    </div>
    for i in 0..session.game.level.candles { <span class="candle" class.lit={i < @left}></span> }
  </div>
}

view JumpForm() {
  var start = suggestion(session.game.first_unheard_beat())
  live stretch = @start.map(typed => Stretch { start: typed.beat })
  live is_free = @stretch is some(stretch) and session.game.is_free(stretch)
  live is_affordable = @is_free or session.game.can_hear_more()

  // The field moves on at once, so without this a double click would burn two candles.
  live is_too_soon = playback.playhead is some(now)
    and now.piece == :first_hearing
    and now.beat < now.stretch.start + 2

  fn listen() {
    chosen = @stretch else return
    if @is_too_soon { return }
    if moves.listen(chosen) == :fresh { @start = suggestion(Beat.of(chosen.last() + 1)) }
  }

  <form class="jump" class.slow={session.game.level.is_slow()} on.submit={listen()}>
    <BeatField id="start" label="From beat" entry={edit @start}/>
    // An entry that's no beat can always be sent, so that the field can say what it takes.
    // But a double click mustn't be refused for the field that its first half has just emptied.
    <button
      class="primary"
      disabled={@start is not none and not @is_affordable}
      on.click={if @is_too_soon and session.game.level.is_slow() { event.prevent_default() }}
    >
      <Icon name={icons.ear}/>"Listen"
    </button>
    <span class="price hint">
      if @is_free {
        "Free: you've heard it"
      } else if @is_affordable {
        "Burns one candle"
      } else {
        "Only replays are left"
      }
    </span>
  </form>
  if session.game.level.is_slow() { <Aim stretch={@stretch}/> }
}

// In a slow tower, choosing where to listen is the puzzle, so the page suggests nowhere.
fn suggestion(next: Beat?) -> TypedBeat? {
  if session.game.level.is_slow() { none } else { TypedBeat { beat: try next } }
}

view Aim(stretch: Stretch?) {
  <div class="aim hint">
    <Icon name={icons.crosshair}/>
    <p role="status">
      if session.bench.wheels().is_empty() {
        "Build a guess from the log. Then type a beat, to see where it would strike."
      } else if stretch is some(chosen) {
        <span class="forecast">{forecast(session.bench.strikes_in(chosen))}</span>
      } else {
        "Type a beat to see, for free, where your bench would strike."
        if progress.could_listening_help { " Listen there to test it." }
      }
    </p>
  </div>
}

fn forecast(beats: [Size]) -> Text {
  var names = beats.map(beat => beat.with_commas())
  last = names.pop() else return "Your bench wouldn't strike in this stretch."
  if names.is_empty() { return "Your bench would strike on beat {last}." }
  "Your bench would strike on beats {names.join(", ")} and {last}."
}

view Suspects(count: Int) {
  <p class="suspects hint" class.settled={progress.has_heard_enough}>
    <Icon name={icons.search}/>
    if progress.has_heard_enough {
      "Only one set of wheels fits. You've heard enough."
    } else if count > most_suspects {
      "More than {most_suspects} sets of wheels fit what you've heard."
    } else {
      "{count} sets of wheels fit what you've heard."
    }
  </p>
}
