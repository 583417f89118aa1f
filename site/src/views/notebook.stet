// The stretches that have been heard, with a mark for each strike.
import icons { Icon }
import ../rules/stretch { Stretch }
import ../rules/tower { Clue }
import ../state/session

pub view Notebook() {
  if session.game.stretches.is_empty() {
    <p class="blank hint">"What you hear is written down here, with a bell for each strike."</p>
  }
  for stretch in session.game.stretches.sorted_by(stretch => stretch.start) {
    <StretchRow stretch={stretch}/>
  }
}

view StretchRow(stretch: Stretch) {
  <article class="stretch" data-start={stretch.start}>
    <header>
      <h4>"Beats {stretch.start.with_commas()}–{stretch.last().with_commas()}"</h4>
    </header>
    <div class="beats">
      for clue in session.game.tower.hear(stretch) key clue.beat { <BeatCell clue={clue}/> }
    </div>
  </article>
}

view BeatCell(clue: Clue) {
  <div class="beat" data-beat={clue.beat}>
    <span class="marks">
      for _ in 0..clue.strength {
        <span class="mark unexplained"><Icon name={icons.bell}/></span>
      }
    </span>
    <span class="beat-number">{short_number(clue.beat)}</span>
  </div>
}

// A cell has room for three characters, and its row's heading has the number in full.
fn short_number(beat: Int) -> Text {
  if beat < 1000 { "{beat}" } else { "’{(beat % 100).zero_pad(2)}" }
}
