// The game's dial, and the pointer on it.
import ./canvas { Canvas }
import ./geometry { Dial, Point }
import ./play
import ./sky { Move }
import ./words

fn move_under(event: PointerEvent) -> Move? {
  scale = geometry.size / event.width
  point = Point {
    x: (event.x - event.width / 2.0) * scale,
    y: (event.y - event.height / 2.0) * scale,
  }

  play.attempt.move_to(try Dial { lanes: play.attempt.sky.lanes }.lane_at(point))
}

pub view Board() {
  // Not every browser says whether a click came from a finger, so this is kept from the press.
  var is_touch = false
  var is_over_move = false

  fn follow(event: PointerEvent) {
    if event.touch { return }
    move = move_under(event)
    @is_over_move = move is not none
    play.hover(move)
  }

  // A finger can't hover, so its first tap on a lane only shows what would happen.
  fn choose(event: PointerEvent) {
    move = move_under(event) else return
    was_picked = play.picked == move
    play.take_aim(move)
    if was_picked or not @is_touch { play.advance() }
  }

  // Pointing is a shortcut. The keyboard and screen readers have the buttons, which do the same.
  <div
    role="presentation"
    on.pointerdown={@is_touch = event.touch}
    on.pointermove={follow(event)}
    on.pointerleave={play.hover(none)}
    on.click={choose(event)}
  >
    <Canvas
      shown={play.shown}
      class.pointing={@is_over_move and play.is_playing}
      aria-label={words.describe(play.attempt.sky)}
    />
  </div>
}
