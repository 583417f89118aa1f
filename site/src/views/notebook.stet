// The stretches that have been heard, with a mark for each strike.
import icons { Icon }
import ../rules/stretch { Stretch }
import ../rules/tower { Clue }
import ../state/playback { Piece }
import ../state/session

pub view Notebook() {
  if session.game.stretches.is_empty() {
    <p class="blank hint">"What you hear is written down here, with a bell for each strike."</p>
  }
  for stretch in session.game.stretches.sorted_by(stretch => stretch.start) {
    <StretchRow stretch={stretch}/>
  }
}

view StretchRow(stretch: Stretch) {
  live is_new = playback.is_playing(:first_hearing, stretch)

  <article class="stretch" data-start={stretch.start}>
    <header>
      <h4>"Beats {span_of(stretch)}"</h4>
      <div class="players">
        <PlayButton piece={:tower} stretch={stretch} label="Tower"/>
      </div>
    </header>
    <div class="beats">
      for clue in session.game.tower.hear(stretch) key clue.beat {
        is_to_come = @is_new and playback.playhead is some(now) and now.beat < clue.beat
        <BeatCell clue={clue} is_to_come={is_to_come}/>
      }
    </div>
  </article>
}

fn span_of(stretch: Stretch) -> Text {
  "{stretch.start.with_commas()}–{stretch.last().with_commas()}"
}

view PlayButton(piece: Piece, stretch: Stretch, label: Str, ...button) {
  live is_playing = playback.is_playing(piece, stretch)

  <button
    class="ghost small"
    aria-label="{label}, beats {span_of(stretch)}"
    aria-pressed={@is_playing}
    on.click={if @is_playing { playback.stop() } else { playback.play(piece, stretch) }}
    ...
  >
    <Icon name={if @is_playing { icons.square } else { icons.play }}/>
    {label}
  </button>
}

view BeatCell(clue: Clue, is_to_come: Bool) {
  <div
    class="beat"
    class.sounding={playback.playhead?.beat == clue.beat}
    class.to-come={is_to_come}
    data-beat={clue.beat}
  >
    <span class="marks">
      for _ in 0..clue.strength {
        <span class="mark unexplained"><Icon name={icons.bell}/></span>
      }
    </span>
    <span class="beat-number">{short_number(clue.beat)}</span>
  </div>
}

// A cell has room for three characters, and its row's heading has the number in full.
fn short_number(beat: Int) -> Text {
  if beat < 1000 { "{beat}" } else { "’{(beat % 100).zero_pad(2)}" }
}
