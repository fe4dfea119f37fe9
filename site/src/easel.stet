import browser
import ./figures/marks { Marks }
import ./painter

// A canvas that shows the marks, as sharply as the screen can.
pub view Easel(marks: Marks, label: Str) {
  var canvas: HTMLCanvasElement? = none
  var screen_pixels = 0.0

  fn watch(element: HTMLCanvasElement) {
    @canvas = element
    ResizeObserver(_ => measure(element)).observe(element)

    // A window that moves to a sharper screen keeps its size, so the observer doesn't hear of it.
    window.match_media("(min-resolution: 1.5dppx)").on_change(_ => measure(element))
  }

  fn measure(element: HTMLCanvasElement) {
    @screen_pixels = F64(element.client_width) * window.device_pixel_ratio
  }

  task repaint {
    run while @screen_pixels > 0.0
    restart on marks, @screen_pixels

    if @canvas is some(canvas) { painter.paint(canvas, marks, @screen_pixels) }
  }

  <canvas role="img" aria-label={label} on.mount={watch(element)}></canvas>
}
