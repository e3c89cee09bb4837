// The clock behind the moving picture and its sounds. The game never waits for it.
import ./game { Turn }
import ./motion
import ./score { Note }
import ./sound

const turn_milliseconds = 1250.0
const rewind_milliseconds = 450.0
const eclipse_milliseconds = 3600.0

// A frame that takes longer than this follows a stall, or a spell in a hidden tab.
const longest_frame_milliseconds = 300.0

pub type Act = forward(Turn) | backward(Turn) | eclipse

// What's being shown, if anything, and how much of it has gone by, from 0 to 1.
pub var act: Act? = none
pub var elapsed = 0.0

pub live is_turning = @act is some(:forward(_) | :backward(_))

// Shows these one after another, in place of whatever was being shown. It wakes the speaker, so
// call it from a click or a key press.
pub action show(acts: List<Act>) {
  restart if running

  sound.wake()
  is_still = Window.matches_media("(prefers-reduced-motion: reduce)")
  for next in acts {
    @act = if is_still { none } else { next }
    await run(next)
  }

  @act = none
}

// Leaves the picture at rest.
pub fn stop() {
  show.stop()
  @act = none
}

// Notes are sounded as their frames come, so an act that's cut short falls silent too.
fn run(shown: Act) {
  @elapsed = 0.0
  start = await Window.next_frame()
  var last_frame = start
  while @elapsed < 1.0 {
    (before, frame) = (@elapsed, await Window.next_frame())
    @elapsed = min((frame - start) / milliseconds(shown), 1.0)
    gap = frame - replace(edit last_frame, frame)

    // The notes that were missed would all ring at once.
    if gap > longest_frame_milliseconds { continue }
    for note in notes_between(shown, before, @elapsed) { sound.ring(note) }
  }
}

fn notes_between(shown: Act, from: F64, to: F64) -> List<Note> {
  match shown {
    :forward(turn) =>
      score.for_turn(turn).filter(note => motion.advance(from) < note.at <= motion.advance(to))
    :backward(_) => score.for_rewind().filter(note => from < note.at <= to)
    :eclipse => score.for_eclipse().filter(note => from < note.at <= to)
  }
}

table milliseconds(shown: Act) -> F64 {
  :forward(_)  => turn_milliseconds
  :backward(_) => rewind_milliseconds
  :eclipse     => eclipse_milliseconds
}
