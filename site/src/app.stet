import icons { Icon }
import router
import widgets/dialog
import widgets/toasts
import widgets/tooltips
import ./rules/puzzle { Puzzle }
import ./sound/speaker { BrowserSpeaker, Speaker }
import ./state/calipers
import ./state/commands
import ./state/log_cue
import ./state/playback
import ./state/session
import ./views/calls { Calls }
import ./views/ending { Ending }
import ./views/heading { Heading, Levels }
import ./views/help { Help }
import ./views/listening { Listening }
import ./views/scene { Scene }
import ./views/workbench { Workbench }

with Speaker = BrowserSpeaker {}

// A sound, a place in the log or a half-built wheel doesn't follow the player to another tower.
task leave_tower {
  restart on session.puzzle

  playback.stop()
  log_cue.choose(1)
  calipers.put_down()
}

// The message has no time limit, since a link may open in a tab that nobody is looking at. It goes
// with this task when another tower opens, as it would no longer be true.
task own_up_to_a_bad_link {
  restart on session.puzzle

  code = router.query("tower") else return
  if Puzzle.from_code(code) is not none { return }
  router.replace(router.with_current_query("?tower={session.puzzle.code()}"))
  message = "That link doesn't name a tower, so this is {session.puzzle.title()}."
  _ = await toasts.show_with_button(message, "OK", kind: :warning, duration: 0s)
}

view Page() {
  <div class="page dark" on.keydown={commands.press(event)}>
    <Scene/>
    <main>
      <header class="top">
        <Levels/>
        <Tools/>
        <Heading/>
      </header>
      <Desk key={session.puzzle.code()}/>
    </main>
    if commands.is_help_open { <Help/> }
    <toasts.ToastList/>
    <dialog.ConfirmDialog/>
    <tooltips.Tooltips/>
  </div>
}

view Desk() {
  if session.game.revealed_tower() is some(tower) { <Ending tower={tower}/> }
  <div class="desk">
    <Listening/>
    <div class="side"><Workbench/></div>
    if not session.game.is_over() { <Calls/> }
  </div>
}

view Tools() {
  <div class="tools">
    <button
      class="ghost icon"
      aria-label="How to play"
      data-tip="How to play"
      on.click={commands.run(:help)}
    >
      <Icon name={icons.circle_help}/>
    </button>
    <button
      class="ghost icon"
      aria-label="Copy a link"
      data-tip="Copy a link to this tower"
      on.click={commands.copy_link()}
    >
      <Icon name={icons.link}/>
    </button>
    <button
      class="ghost icon"
      aria-label="Mute"
      data-tip="Mute"
      aria-pressed={playback.is_muted}
      on.click={playback.toggle_mute()}
    >
      <Icon name={if playback.is_muted { icons.volume_x } else { icons.volume_2 }}/>
    </button>
  </div>
}
