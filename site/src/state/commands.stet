// What the keyboard and the toolbar can do. No key spends a candle or a call.
import browser
import widgets/shortcuts { Command }
import widgets/toasts
import ../rules/replay { stretch_for_the_keys }
import ./calipers
import ./log_cue
import ./moves
import ./playback { Piece }
import ./session

pub type Action = replay(Piece) | crank | crank_back | next_strike | latch | mute | help

pub const all: List<Command<Action>> = [
  Command { id: :replay(:tower), label: "Replay the newest stretch, or else the log", keys: "t" },
  Command { id: :replay(:both), label: "Play the bench against it", keys: "b" },
  Command { id: :crank, label: "Crank forward", keys: "c" },
  Command { id: :crank_back, label: "Crank back", keys: "x" },
  Command { id: :next_strike, label: "Crank to the next strike", keys: "n" },
  Command { id: :latch, label: "Latch the wheels that are striking", keys: "l" },
  Command { id: :mute, label: "Mute", keys: "m" },
  Command { id: :help, label: "How to play", keys: "?" },
]

pub var is_help_open = false
var listener = shortcuts.Listener()

pub fn press(event: KeyEvent) {
  if event.key == "Escape" { calipers.put_down() }
  if @listener.press(event, all) is some(chosen) { run(chosen) }
}

pub fn run(chosen: Action) {
  match chosen {
    :replay(piece) =>
      playback.play(piece, stretch_for_the_keys(session.game, log_cue.start) else return)
    :crank => moves.crank(bench => bench.turn_forward())
    :crank_back => moves.crank(bench => bench.turn_back())
    :next_strike => moves.crank_to_next_strike()
    :latch => session.change_bench(bench => bench.latch_all_striking())
    :mute => playback.toggle_mute()
    :help => @is_help_open = true
  }
}

pub fn close_help() { @is_help_open = false }

pub action copy_link() {
  skip if running

  link = "{window.origin}{window.location.pathname}?tower={session.puzzle.code()}"
  if await Clipboard.write(link) {
    toasts.show("Link copied. It opens this same tower for anyone.")
  } else {
    toasts.show(
      "This browser wouldn't copy the link, which is {link}",
      kind: :warning,
      duration: 20s,
    )
  }
}
