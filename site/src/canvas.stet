// A canvas that shows a scene. It's painted again whenever that or its size has changed, or the
// browser has wiped it.
import browser
import ./draw/scene { Scene }

pub view Canvas(shown: Scene, ...canvas) {
  var width_on_page = 0
  var pixel_ratio = 1.0

  // A restart of the browser's graphics leaves the canvas blank.
  var is_wiped = false

  // The canvas's width in the screen's own pixels, so that its lines are sharp.
  live pixels = (F64(@width_on_page) * @pixel_ratio).round().to_int_clamped(1, 4096)
  live picture = (shown, @pixels)

  // The ratio changes without a resize when the window is moved to another screen.
  task follow_screen {
    loop {
      @pixel_ratio = window.device_pixel_ratio
      _ = await window.match_media("(resolution: {@pixel_ratio}dppx)").next_change()
    }
  }

  fn keep_painted(canvas: HTMLCanvasElement) {
    pen = canvas.get_context("2d") else return
    ResizeObserver(_ => {
      @width_on_page = canvas.client_width
      @pixel_ratio = window.device_pixel_ratio
    }).observe(canvas)

    canvas.on_contextrestored(_ => @is_wiped = true)

    loop {
      (painted, width) = @picture
      if canvas.width != width {
        canvas.width = width
        canvas.height = width
      }

      scene.paint(pen, F64(width), painted)
      @is_wiped = false
      await until @is_wiped or @picture != (painted, width)
    }
  }

  <canvas class="board" role="img" on.mount={await keep_painted(element)} ...></canvas>
}
