// The stretches that have been heard, with a mark for each strike.
import icons { Icon }
import ../rules/marks { Mark, Tally, marks_for, tally }
import ../rules/stretch { Stretch }
import ../rules/tower { Clue }
import ../state/playback { Piece }
import ../state/session

pub view Notebook() {
  if session.game.stretches.is_empty() {
    <p class="blank hint">"What you hear is written down here, with a bell for each strike."</p>
  }
  for stretch in session.game.stretches.sorted_by(stretch => stretch.start) {
    <StretchRow stretch={stretch}/>
  }
}

view StretchRow(stretch: Stretch) {
  live is_new = playback.is_playing(:first_hearing, stretch)
  live clues = session.game.tower.hear(stretch)

  <article class="stretch" data-start={stretch.start}>
    <header>
      <h4>"Beats {span_of(stretch)}"</h4>
      if not @is_new { <Agreement tally={tally(session.bench, @clues)}/> }
      <div class="players">
        <PlayButton piece={:tower} stretch={stretch} label="Tower"/>
        <PlayButton piece={:bench} stretch={stretch} label="Bench"/>
        <PlayButton piece={:both} stretch={stretch} label="Both"/>
      </div>
    </header>
    <div class="beats">
      for clue in @clues key clue.beat {
        is_to_come = @is_new and playback.playhead is some(now) and now.beat < clue.beat
        <BeatCell clue={clue} is_to_come={is_to_come}/>
      }
    </div>
  </article>
}

fn span_of(stretch: Stretch) -> Text {
  "{stretch.start.with_commas()}–{stretch.last().with_commas()}"
}

view Agreement(tally: Tally) {
  <p class="agreement">
    if tally.is_match() {
      <span class="matched"><Icon name={icons.check}/>"Matched"</span>
    }
    if tally.unexplained > 0 { <span>"{tally.unexplained} unexplained "</span> }
    if tally.extra > 0 { <span class="too-many">"{tally.extra} extra"</span> }
  </p>
}

view PlayButton(piece: Piece, stretch: Stretch, label: Str) {
  live is_playing = playback.is_playing(piece, stretch)

  <button
    class="ghost small"
    aria-label="{label}, beats {span_of(stretch)}"
    aria-pressed={@is_playing}
    disabled={piece != :tower and session.bench.wheels().is_empty() and not @is_playing}
    on.click={if @is_playing { playback.stop() } else { playback.play(piece, stretch) }}
  >
    <Icon name={if @is_playing { icons.square } else { icons.play }}/>
    {label}
  </button>
}

view BeatCell(clue: Clue, is_to_come: Bool) {
  <div
    class="beat"
    class.sounding={playback.playhead?.beat == clue.beat}
    class.to-come={is_to_come}
    data-beat={clue.beat}
  >
    <span class="marks">
      for i, mark in marks_for(session.bench, clue) key i { <Strike mark={mark}/> }
    </span>
    <span class="beat-number">{short_number(clue.beat)}</span>
  </div>
}

view Strike(mark: Mark) {
  match mark {
    :unexplained => <span class="mark unexplained"><Icon name={icons.bell}/></span>
    :explained(axle, lap) => <span class="mark explained axle-{axle}">"{lap}"</span>
    :extra(axle, lap) => <span class="mark extra axle-{axle}">"{lap}"</span>
  }
}

// A cell has room for three characters, and its row's heading has the number in full.
fn short_number(beat: Int) -> Text {
  if beat < 1000 { "{beat}" } else { "’{(beat % 100).zero_pad(2)}" }
}
