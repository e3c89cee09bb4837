// The clock behind the moving picture. The game never waits for it.
import ./game { Turn }

const turn_milliseconds = 1250.0
const rewind_milliseconds = 450.0
const eclipse_milliseconds = 3600.0

pub type Act = forward(Turn) | backward(Turn) | eclipse

// What's being shown, if anything, and how much of it has gone by, from 0 to 1.
pub var act: Act? = none
pub var progress = 0.0

pub live is_turning = @act is some(:forward(_) | :backward(_))

// Shows these one after another, in place of whatever was being shown.
pub action show(acts: List<Act>) {
  restart if running

  @act = none
  if Window.matches_media("(prefers-reduced-motion: reduce)") { return }
  for next in acts {
    @act = next
    @progress = 0.0
    start = await Window.next_frame()
    while @progress < 1.0 {
      @progress = min((await Window.next_frame() - start) / milliseconds(next), 1.0)
    }
  }

  @act = none
}

table milliseconds(shown: Act) -> F64 {
  :forward(_)  => turn_milliseconds
  :backward(_) => rewind_milliseconds
  :eclipse     => eclipse_milliseconds
}
