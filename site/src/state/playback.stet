// What's sounding now, so that the pictures can keep time with it.
import storage
import ../rules/stretch { Stretch, stretch_size }
import ../rules/tower { Tower }
import ../sound/score { beat_time }
import ../sound/speaker { Speaker }
import ../sound/synth { Note }
import ./session

// On a first hearing, the notebook fills in as the beats go by.
pub type Piece = first_hearing | tower | bench | both | finale

pub data Playhead { piece: Piece, stretch: Stretch, beat: Size }

pub var playhead: Playhead? = none

// The rivals turn while the bench is played, and otherwise stand where the crank left them.
pub live bench_beat: Size = match @playhead {
  some(now) if now.piece is :bench | :both => now.beat
  else => session.bench.beat
}

pub live tower_beat: Size? = match @playhead {
  some(now) if now.piece != :bench => now.beat
  else => none
}

// Where the tower's own wheels stand, once they can be seen.
pub fn revealed_beat(tower: Tower) -> Size { @tower_beat else tower.midnight }

live muted = storage.slot("chime-tower-muted", false)
pub live is_muted = @muted.value

// Whatever would stop a piece also calls it off during its `delay`.
pub action play(piece: Piece, stretch: Stretch, delay: Duration = 0s) {
  restart if running

  if delay > 0s { await sleep(delay) }
  sound(notes_for(piece, stretch))
  began = Clock.monotonic()
  for i, beat in stretch.beats() {
    @playhead = Playhead { piece, stretch, beat }

    // Each wait is measured from the start, so that late timers don't fall behind the sound.
    await sleep(max(beat_time * (i + 1) - (Clock.monotonic() - began), 0ms))
  }

  @playhead = none
}

pub fn play_finale(delay: Duration = 0s) {
  revealed = session.game.revealed_tower() else return
  play(:finale, Stretch { start: revealed.midnight - stretch_size + 1 }, delay: delay)
}

// Sounds a single beat.
pub fn strike(notes: [Note]) {
  stop()
  sound(notes)
}

pub fn stop() {
  play.stop()
  @playhead = none
  Speaker.play([])
}

pub fn is_playing(piece: Piece, stretch: Stretch) -> Bool {
  @playhead is some(now) and now.piece == piece and now.stretch == stretch
}

// Whether this piece is on one of its first two beats.
pub fn has_just_begun(piece: Piece) -> Bool {
  @playhead is some(now) and now.piece == piece and now.beat < now.stretch.start + 2
}

pub fn toggle_mute() {
  @muted.set(not @is_muted)
  Speaker.play([])
}

fn sound(notes: [Note]) {
  if not @is_muted { Speaker.play(notes) }
}

fn notes_for(piece: Piece, stretch: Stretch) -> List<Note> {
  tower = session.game.clues_in(stretch).map(clue => clue.strength)
  match piece {
    :first_hearing | :tower => score.solo(:tower, tower)
    :finale => score.finale(tower, session.game.is_won())
    :bench => score.solo(:bench, session.bench.strengths(stretch))
    :both => score.duet(tower, session.bench.strengths(stretch))
  }
}
