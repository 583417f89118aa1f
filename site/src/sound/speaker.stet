// Sends notes to the browser's audio. It's a port so that tests can tell what was played.
import browser
import ./synth { Note, record, sample_rate }

pub port Speaker {
  // Stops whatever is sounding, and plays these notes.
  play(notes: [Note]) keeps
}

// A browser allows sound only after a click or a key press, so this is made for the first note.
var audio: AudioContext? = none
var fader: GainNode? = none

pub data BrowserSpeaker {}

pub BrowserSpeaker is Speaker {
  fn play(self, notes: [Note]) {
    fade_out()
    if not notes.is_empty() and window.supports("AudioContext") { start(notes) }
  }
}

fn start(notes: [Note]) {
  context = @audio else AudioContext()
  @audio = context
  if context.state != :running { wake(context) }

  volume = GainNode(context)
  source = AudioBufferSourceNode(context, buffer: buffer_of(notes))
  source.connect(volume)
  volume.connect(context.destination)
  source.start()
  @fader = volume
}

// A phone suspends a page's audio for a call. If it won't wake, the game goes on in silence.
action wake(context: AudioContext) {
  restart if running

  await context.resume() catch _ { return }
}

fn fade_out() {
  volume = @fader.take() else return
  volume.gain.set_target_at_time(0.0, volume.context.current_time, 0.03)
}

fn buffer_of(notes: [Note]) -> AudioBuffer {
  recording = record(notes)
  buffer = AudioBuffer(length: recording.left.size, number_of_channels: 2, sample_rate: sample_rate)
  buffer.copy_to_channel(recording.left, 0)
  buffer.copy_to_channel(recording.right, 1)
  buffer
}
