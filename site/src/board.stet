// The canvas, which is painted again whenever what it shows has changed, and the pointer on it.
import browser
import ./draw/scene
import ./geometry { Dial, Point }
import ./play
import ./sky { Move }
import ./words

var width_on_page = 0
var pixel_ratio = 1.0

// The canvas's width in the screen's own pixels, so that its lines are sharp.
live pixels = (F64(@width_on_page) * @pixel_ratio).round().to_int_clamped(1, 4096)

// The ratio changes without a resize when the window is moved to another screen.
task follow_screen {
  loop {
    @pixel_ratio = window.device_pixel_ratio
    _ = await window.match_media("(resolution: {@pixel_ratio}dppx)").next_change()
  }
}

fn keep_painted(canvas: HTMLCanvasElement) {
  pen = canvas.get_context("2d") else return
  ResizeObserver(_ => {
    @width_on_page = canvas.client_width
    @pixel_ratio = window.device_pixel_ratio
  }).observe(canvas)

  loop {
    (shown, width) = (play.shown, @pixels)
    if canvas.width != width {
      canvas.width = width
      canvas.height = width
    }

    scene.paint(pen, F64(width), shown)
    await until play.shown != shown or @pixels != width
  }
}

fn move_under(event: PointerEvent) -> Move? {
  scale = geometry.size / event.width
  point = Point {
    x: (event.x - event.width / 2.0) * scale,
    y: (event.y - event.height / 2.0) * scale,
  }

  play.attempt.move_to(try Dial { lanes: play.attempt.sky.lanes }.lane_at(point))
}

pub view Board() {
  // Not every browser says whether a click came from a finger, so this is kept from the press.
  var is_touch = false
  var is_over_move = false

  fn follow(event: PointerEvent) {
    if event.touch { return }
    move = move_under(event)
    @is_over_move = move is not none
    play.hover(move)
  }

  // A finger can't hover, so its first tap on a lane only shows what would happen.
  fn choose(event: PointerEvent) {
    move = move_under(event) else return
    was_picked = play.picked == move
    play.take_aim(move)
    if was_picked or not @is_touch { play.advance() }
  }

  // Pointing is a shortcut. The keyboard and screen readers have the buttons, which do the same.
  <div
    role="presentation"
    on.pointerdown={@is_touch = event.touch}
    on.pointermove={follow(event)}
    on.pointerleave={play.hover(none)}
    on.click={choose(event)}
  >
    <canvas
      class="board"
      class.pointing={@is_over_move and play.is_playing}
      role="img"
      aria-label={words.describe(play.attempt.sky)}
      on.mount={await keep_painted(element)}
    ></canvas>
  </div>
}
