// What's shown once a game is over: midnight, the stars, and the wheels that were hidden.
import icons { Icon }
import ../rules/game { Star }
import ../rules/hindsight { Hindsight }
import ../rules/level { Level }
import ../rules/tower { Tower }
import ../state/playback
import ../state/session
import ./gear { Gear }
import ./miss { Miss }

pub view Ending(tower: Tower) {
  live midnight = tower.midnight.with_commas()
  live misses = session.game.wrong_calls()
  live hindsight = Hindsight.of(session.game.level, session.game.log())

  <section
    class="panel ending"
    class.won={session.game.is_won()}
    id="ending"
    tabindex="-1"
    aria-labelledby="ending-title"
    aria-describedby={if not @misses.is_empty() { "misses" }}
  >
    <div class="verdict">
      <h3 id="ending-title">
        if session.game.is_won() {
          "Midnight, on beat {@midnight}!"
        } else {
          "Midnight came on beat {@midnight}."
        }
      </h3>
      if not @misses.is_empty() {
        <ol class="misses" id="misses">
          for clue in @misses key clue.beat { <li><Miss clue={clue}/></li> }
        </ol>
      }
      <ul class="stars">
        for star in Star.all { <StarLine star={star}/> }
      </ul>
      <div class="row">
        <button on.click={playback.play_finale()}><Icon name={icons.play}/>"Hear midnight"</button>
        <Onward/>
      </div>
    </div>
    <ul class="revealed" aria-label="The tower's wheels">
      for wheel in tower.wheels key wheel.lap {
        <li>
          <Gear class="picture" wheel={wheel} beat={playback.revealed_beat(tower)}/>
          <span>"Every {wheel.lap} "</span>
          <span class="hint">"from beat {wheel.first}"</span>
        </li>
      }
    </ul>
    if @hindsight is some(hindsight) { <p class="hindsight hint">{describe(hindsight)}</p> }
  </section>
}

fn describe(hindsight: Hindsight) -> Text {
  spans = hindsight.stretches.map(stretch => stretch.span()).join(" and ")
  sets = hindsight.suspects.size
  "Listening to beats {spans} would have told apart all {sets} sets of wheels that fit the log."
}

view Onward() {
  level = session.puzzle.level

  <a class="button" href="?tower={session.journal.next_in(level).code()}">"Another {level.name}"</a>
  if session.game.is_won() and Level.all.get(Int(level) + 1) is some(harder) {
    <a class="button primary" href="?tower={session.journal.next_in(harder).code()}">
      "On to the {harder.name}"
      <Icon name={icons.arrow_right}/>
    </a>
  }
}

view StarLine(star: Star) {
  live is_earned = session.game.has_earned(star)

  <li class.earned={@is_earned}>
    <Icon name={icons.star}/>
    if not @is_earned { <span class="sr-only">"Missed: "</span> }
    match star {
      :found => "Found it"
      :first_call => "On the first call"
      :within_par => "Within {session.game.level.par} candles"
    }
  </li>
}
