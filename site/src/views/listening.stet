// The panel in which the player spends candles, and reads what they've heard.
import icons { Icon }
import ../rules/stretch { Beat, Stretch }
import ../rules/typed_beat { TypedBeat }
import ../state/moves
import ../state/playback
import ../state/progress { most_suspects }
import ../state/session
import ./beat_field { BeatField }
import ./notebook { Notebook }

pub view Listening() {
  <section class="panel" aria-labelledby="listening-title">
    <header>
      <h3 id="listening-title">"Listen to the tower"</h3>
      <Candles/>
    </header>
    if not session.game.is_over() {
      if session.game.level.is_slow() { <AimedJump/> } else { <SuggestedJump/> }
    }
    <Notebook/>
    if progress.suspects is some(count) { <Suspects count={count}/> }
  </section>
}

view Candles() {
  live left = session.game.candles_left()

  <div class="candlestick hint">
    <div>
      <p class="candles">"{@left.with_noun("candle", "candles")} left"</p>
      <p class="par">"Par is {session.game.level.par} burned"</p>
    </div>
    for i in 0..session.game.level.candles { <span class="candle" class.lit={i < @left}></span> }
  </div>
}

// The field suggests the first beat that hasn't been heard, and then the one after each new
// stretch.
view SuggestedJump() {
  var start: TypedBeat? = TypedBeat { beat: session.game.first_unheard_beat() }

  fn move_past(heard: Stretch) {
    @start = Beat.of(heard.last() + 1).map(beat => TypedBeat { beat })
  }

  <JumpForm start={edit @start} on.burn={move_past(value)}/>
}

// In a slow tower, choosing where to listen is the puzzle, so the page suggests nowhere.
view AimedJump() {
  var start: TypedBeat? = none

  <JumpForm start={edit @start} is_emptied={true} on.burn={@start = none}/>
  <Aim stretch={stretch_from(@start)}/>
}

// `on.burn` hears of each stretch that costs a candle. `is_emptied` says that it empties the field.
view JumpForm(edit start: TypedBeat?, is_emptied: Bool = false, on.burn: Stretch) {
  live stretch = stretch_from(@start)
  live is_free = @stretch is some(stretch) and session.game.is_free(stretch)
  live is_affordable = @is_free or session.game.can_hear_more()

  // The field changes at once, so the second half of a double click would burn another candle, or
  // be refused for the field that the first half emptied. Enter clicks the button too.
  live is_double_click =
    playback.has_just_begun(:first_hearing) and (@start is not none or is_emptied)

  fn listen() {
    chosen = @stretch else return
    if moves.listen(chosen) == :fresh { on.burn(chosen) }
  }

  <form class="jump" class.emptied={is_emptied} on.submit={listen()}>
    <BeatField id="start" label="From beat" entry={edit @start}/>
    // An entry that's no beat can always be sent, so that the field can say what it takes.
    <button
      class="primary"
      disabled={@start is not none and not @is_affordable}
      on.click={if @is_double_click { event.prevent_default() }}
    >
      <Icon name={icons.ear}/>"Listen"
    </button>
    <span class="price hint">
      if @is_free {
        "Free: you've heard it"
      } else if @is_affordable {
        "Burns one candle"
      } else {
        "Only replays are left"
      }
    </span>
  </form>
}

fn stretch_from(start: TypedBeat?) -> Stretch? { start.map(typed => Stretch { start: typed.beat }) }

view Aim(stretch: Stretch?) {
  <div class="aim hint">
    <Icon name={icons.crosshair}/>
    <p role="status">
      if session.bench.wheels().is_empty() {
        "Build a guess from the log. Then type a beat, to see where it would strike."
      } else if stretch is some(chosen) {
        <span class="forecast">{forecast(session.bench.strikes_in(chosen))}</span>
      } else {
        "Type a beat to see, for free, where your bench would strike."
        if progress.could_listening_help { " Listen there to test it." }
      }
    </p>
  </div>
}

fn forecast(beats: [Size]) -> Text {
  var names = beats.map(beat => beat.with_commas())
  last = names.pop() else return "Your bench wouldn't strike in this stretch."
  if names.is_empty() { return "Your bench would strike on beat {last}." }
  "Your bench would strike on beats {names.join(", ")} and {last}."
}

view Suspects(count: Int) {
  <p class="suspects hint" class.settled={progress.has_heard_enough}>
    <Icon name={icons.search}/>
    if progress.has_heard_enough {
      "Only one set of wheels fits. You've heard enough."
    } else if count > most_suspects {
      "More than {most_suspects} sets of wheels fit what you've heard."
    } else {
      "{count} sets of wheels fit what you've heard."
    }
  </p>
}
