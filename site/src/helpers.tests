import test_tabs { BrowserTab, css, open_tab, wait }
import ./rules/puzzle { Puzzle }
import ./rules/wheel { Wheel }
import ./sound/speaker { Speaker }
import ./sound/synth { Instrument, Note }

// Its wheels have laps of 6, 11 and 14, and first strike on beats 5, 8 and 5. Midnight is beat 173.
pub fn open_chapel() -> BrowserTab { open_tab("/?tower=chapel-1") }

// Its wheels have laps of 71, 76 and 90, and first strike on beats 10, 2 and 6. Midnight is beat
// 158,766.
pub fn open_lighthouse() -> BrowserTab { open_tab("/?tower=lighthouse-1") }

// Listens to a stretch, to its end.
pub fn listen(tab: BrowserTab, start: Int) {
  tab.type("From beat", "{start}")
  tab.click("Listen")
  wait(7s)
}

pub fn build(tab: BrowserTab, number: Int, lap: Int, first: Int) {
  tab.click("Add wheel {number}")
  tab.type("Lap of wheel {number}", "{lap}")
  tab.type("First strike of wheel {number}", "{first}")
}

// Opens a tower, listens from each of `starts`, and builds each wheel from its lap and first
// strike.
pub fn open_with(code: Str, starts: [Int], wheels: [(Int, Int)]) -> BrowserTab {
  tab = open_tab("/?tower={code}")
  for start in starts { listen(tab, start) }
  for axle, (lap, first) in wheels { build(tab, axle + 1, lap, first) }
  tab
}

// The same, for a puzzle and wheels that a test has drawn.
pub fn open_puzzle(puzzle: Puzzle, starts: [Int], wheels: [Wheel]) -> BrowserTab {
  open_with(puzzle.code(), starts, wheels.map(wheel => (wheel.lap, wheel.first)))
}

// Cranks on to each wheel's strike in turn, and latches it. The wheels have to meet.
pub fn latch_all(tab: BrowserTab) {
  for number in 1..=tab.count(css(".latch")) {
    while tab.is_disabled("Latch wheel {number}") { tab.click(css(".forward")) }
    tab.click("Latch wheel {number}")
  }
}

pub fn call_midnight(tab: BrowserTab, beat: Int) {
  tab.type("Midnight is beat", "{beat}")
  tab.click("Call midnight")
}

pub fn give_up(tab: BrowserTab) {
  for button in ["Give up", "Show the wheels"] { tab.click(button) }
}

pub fn cell(beat: Int) -> Text { css("[data-beat='{beat}']") }

pub fn level_link(title: Str) -> Text { css("nav a", showing: title) }

pub fn text_of(tab: BrowserTab, selector: Str) -> Text { tab.texts(css(selector)).join(" | ") }

// A wheel on the bench, as its lap and its first strike.
pub fn wheel_shown(tab: BrowserTab, number: Int = 1) -> Text {
  "{tab.value("Lap of wheel {number}")}/{tab.value("First strike of wheel {number}")}"
}

// For each beat of the stretch, how many marks match the selector.
pub fn marks(tab: BrowserTab, start: Int, selector: Str = ".unexplained") -> List<Int> {
  List.filled_by(
    12,
    i => tab.count(css("[data-start='{start}'] [data-beat='{start + i}'] {selector}")),
  )
}

// This is spelled apart from state/session.stet, so that changing the key there fails the tests.
const save_key = "chime-tower-journal"

pub fn read_save(tab: BrowserTab) -> Text? { tab.stored(:local, save_key) }

// The page hears of this as it would of another tab's move.
pub fn write_save(tab: BrowserTab, text: Str?) { tab.store(:local, save_key, text) }

// A tab that's frozen isn't told of what another one saves.
pub fn miss_what_was_saved(frozen: BrowserTab, other: BrowserTab) {
  frozen.store(:local, save_key, read_save(other), is_heard: false)
}

pub data SilentSpeaker {}

pub SilentSpeaker is Speaker {
  fn play(self, _notes: [Note]) {}
}

pub fn last_notes() -> List<Note> {
  call = Speaker.play.calls.last() else panic("nothing was played")
  call.args.notes
}

// How strongly an instrument sounds on each beat of what was last sent to the speaker.
pub fn sounded(instrument: Instrument) -> List<Int> {
  var strengths = List.filled(12, 0)
  for note in last_notes() {
    if note.instrument != instrument { continue }
    strengths[nearest(note.at / 0.44)] += nearest(note.volume / 0.12)
  }

  strengths
}

// The beats on which an instrument last sounded, if the first of the twelve was `start`.
pub fn rang_on(instrument: Instrument, start: Int) -> List<Int> {
  var beats = List<Int>()
  for i, strength in sounded(instrument) { beats.grow_by(strength, start + i) }
  beats
}

fn nearest(number: F64) -> Int { number.round().to_int() else panic("it isn't finite") }
