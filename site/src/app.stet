import icons { Icon }
import widgets/dialog
import widgets/tooltips
import ./sound/speaker { BrowserSpeaker, Speaker }
import ./state/calipers
import ./state/playback
import ./state/session
import ./views/answer { Answer }
import ./views/ending { Ending }
import ./views/listening { Listening }
import ./views/workbench { Workbench }

with Speaker = BrowserSpeaker {}

view Page() {
  <div class="page dark" on.keydown.escape={calipers.put_down()}>
    <h1>"Midnight in the Chime Tower"</h1>
    <main>
      <button
        class="ghost icon"
        aria-label="Mute"
        aria-pressed={playback.is_muted}
        on.click={playback.toggle_mute()}
      >
        <Icon name={if playback.is_muted { icons.volume_x } else { icons.volume_2 }}/>
      </button>
      <h2>"{session.puzzle.level.title} No. {session.puzzle.number}"</h2>
      if session.game.is_over() { <Ending/> }
      <div class="desk">
        <Listening/>
        <div class="side"><Workbench/></div>
        if not session.game.is_over() { <Answer/> }
      </div>
    </main>
    <dialog.ConfirmDialog/>
    <tooltips.Tooltips/>
  </div>
}
