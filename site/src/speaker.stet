// The browser's audio. It's behind a port, so that a test can hear what's played.
import browser
import ./score { Note }

pub port Speaker {
  // A browser only lets sound start during a click or a key press, so call this from one.
  wake()

  // Does nothing unless the speaker is awake.
  ring(note: Note)

  // Cuts off the notes that are still ringing. The speaker then has to be woken again.
  hush()
}

var audio: AudioContext? = none

pub data WebAudio {}

pub WebAudio is Speaker {
  fn wake(self) { open_audio() }
  fn ring(self, note: Note) { ring_bell(note) }
  fn hush(self) { close_audio() }
}

fn open_audio() {
  if @audio is none and window.supports("AudioContext") { @audio = AudioContext() }
}

action close_audio() {
  overlap if running

  context = @audio.take() else return
  await context.close()
}

fn ring_bell(note: Note) {
  context = @audio else return
  strike(context, note)

  // A faint overtone that's out of tune makes it sound like metal.
  strike(context, Note {
    ..note,
    hertz: note.hertz * 2.76,
    volume: note.volume / 5.0,
    seconds: note.seconds / 3.0,
  })
}

fn strike(context: AudioContext, note: Note) {
  now = context.current_time
  tone = OscillatorNode(context, frequency: note.hertz)
  volume = GainNode(context, gain: 0.0)
  volume.gain.set_value_at_time(0.0, now)
  volume.gain.linear_ramp_to_value_at_time(note.volume, now + 0.004)
  volume.gain.exponential_ramp_to_value_at_time(0.0005, now + note.seconds)
  tone.connect(volume)
  volume.connect(context.destination)
  tone.start(now)
  tone.stop(now + note.seconds)
}
