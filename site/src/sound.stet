// Plays notes, unless the player has turned the sound off.
import storage
import ./score { Note }
import ./speaker { Speaker }
import ./storage_keys

live setting = storage.slot(storage_keys.sound, true)
pub live is_on = @setting.value

pub fn toggle() {
  @setting.set(not @is_on)
  wake()
}

// This is a task because another tab can turn the sound off too.
task fall_silent {
  run while not @is_on

  Speaker.hush()
}

// Call this from a click or a key press.
pub fn wake() {
  if @is_on { Speaker.wake() }
}

pub fn ring(note: Note) {
  if @is_on { Speaker.ring(note) }
}
