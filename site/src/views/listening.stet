// The panel in which the player spends candles, and reads what they've heard.
import icons { Icon }
import ../rules/stretch { Beat, Stretch }
import ../rules/typed_beat { TypedBeat }
import ../state/moves
import ../state/playback
import ../state/progress { most_suspects }
import ../state/session
import ./beat_field { BeatField }
import ./notebook { Notebook }

pub view Listening() {
  <section class="panel" aria-labelledby="listening-title">
    <header>
      <h3 id="listening-title">"Listen to the tower"</h3>
      <Candles/>
    </header>
    if not session.game.is_over() { <JumpForm/> }
    <Notebook/>
    if progress.suspects is some(count) { <Suspects count={count}/> }
  </section>
}

view Candles() {
  live left = session.game.candles_left()

  <div class="candlestick hint">
    <div>
      <p class="candles">"{@left.with_noun("candle", "candles")} left"</p>
      <p class="par">"Par is {session.game.level.par} burned"</p>
    </div>
    for i in 0..session.game.level.candles { <span class="candle" class.lit={i < @left}></span> }
  </div>
}

view JumpForm() {
  var start: TypedBeat? = TypedBeat { beat: session.game.first_unheard_beat() }
  live stretch = @start.map(typed => Stretch { start: typed.beat })
  live is_free = @stretch is some(stretch) and session.game.is_free(stretch)
  live is_affordable = @is_free or session.game.can_hear_more()

  // The field moves on at once, so without this a double click would burn two candles.
  live is_too_soon = playback.playhead is some(now)
    and now.piece == :first_hearing
    and now.beat < now.stretch.start + 2

  fn listen() {
    chosen = @stretch else return
    if @is_too_soon { return }
    if moves.listen(chosen) == :fresh {
      @start = Beat.of(chosen.last() + 1).map(beat => TypedBeat { beat })
    }
  }

  <form class="jump" on.submit={listen()}>
    <BeatField id="start" label="From beat" entry={edit @start}/>
    // An entry that's no beat can always be sent, so that the field can say what it takes.
    <button class="primary" disabled={@start is not none and not @is_affordable}>
      <Icon name={icons.ear}/>"Listen"
    </button>
    <span class="price hint">
      if @is_free {
        "Free: you've heard it"
      } else if @is_affordable {
        "Burns one candle"
      } else {
        "Only replays are left"
      }
    </span>
  </form>
}

view Suspects(count: Int) {
  <p class="suspects hint" class.settled={progress.has_heard_enough}>
    <Icon name={icons.search}/>
    if progress.has_heard_enough {
      "Only one set of wheels fits. You've heard enough."
    } else if count > most_suspects {
      "More than {most_suspects} sets of wheels fit what you've heard."
    } else {
      "{count} sets of wheels fit what you've heard."
    }
  </p>
}
