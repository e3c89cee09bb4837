// Plays notes through the browser, unless the player has turned the sound off.
import browser
import storage
import ./score { Note }

live setting = storage.slot("wrong-way-moon-sound", true)
pub live is_on = @setting.value

var audio: AudioContext? = none

pub fn toggle() { @setting.set(not @is_on) }

// A browser only lets sound start during a click or a key press, so call this from one.
pub fn wake() {
  if @is_on and @audio is none and window.supports("AudioContext") { @audio = AudioContext() }
}

pub fn ring(note: Note) {
  context = @audio else return
  if not @is_on { return }
  strike(context, note)

  // A faint overtone that's out of tune makes it sound like metal.
  strike(context, Note {
    ..note,
    hertz: note.hertz * 2.76,
    volume: note.volume / 5.0,
    seconds: note.seconds / 3.0,
  })
}

fn strike(context: AudioContext, note: Note) {
  now = context.current_time
  tone = OscillatorNode(context, frequency: note.hertz)
  volume = GainNode(context, gain: 0.0)
  volume.gain.set_value_at_time(0.0, now)
  volume.gain.linear_ramp_to_value_at_time(note.volume, now + 0.004)
  volume.gain.exponential_ramp_to_value_at_time(0.0005, now + note.seconds)
  tone.connect(volume)
  volume.connect(context.destination)
  tone.start(now)
  tone.stop(now + note.seconds)
}
