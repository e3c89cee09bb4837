// The canvas, which is painted again whenever what it shows has changed.
import browser
import ./draw/scene
import ./play
import ./words

// The canvas's width in the screen's own pixels, so that its lines are sharp.
var pixels = 0

fn keep_painted(canvas: HTMLCanvasElement) {
  pen = canvas.get_context("2d") else return
  ResizeObserver(_ => {
    @pixels = (F64(canvas.client_width) * window.device_pixel_ratio).round().to_int_clamped(1, 4096)
  }).observe(canvas)

  loop {
    (shown, width) = (play.shown, @pixels)
    if canvas.width != width {
      canvas.width = width
      canvas.height = width
    }

    scene.paint(pen, F64(width), shown)
    await until play.shown != shown or @pixels != width
  }
}

pub view Board() {
  <canvas
    class="board"
    role="img"
    aria-label={words.describe(play.attempt.sky)}
    on.mount={await keep_painted(element)}
  ></canvas>
}
