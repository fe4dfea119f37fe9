// Shows the picture on the screen.
import browser
import extra/zoomable { Zoom, Zoomable }
import ./figures/marks { Finish }
import ./painter
import ./printing { Printer }
import ./sheet { Sheet }
import ./subject { Subject }

// This is about the longest canvas that a phone allows.
const longest_on_screen = 4500

// The subject in a frame of its sheet's shape, where it can be zoomed. `finish` is only for the
// screen, since a printout is always engraved.
pub view Easel(subject: Subject, finish: Finish, label: Str) {
  var zoom = Zoom.new()

  live sheet = subject.sheet()

  <div
    class="frame {@sheet.ground.name}"
    class.full-size={@sheet.paper.is_real}
    style.--paper-width="{@sheet.millimeters().x}mm"
    style.--shape={@sheet.size().x / @sheet.size().y}
  >
    <Zoomable label="Look closer" zoom={edit @zoom} most={5.0}>
      // The zoom is rounded up, so that a pinch doesn't repaint at every move.
      <Canvas subject={subject} finish={finish} label={label} zoom={@zoom.scale.ceil()}/>
    </Zoomable>
  </div>
}

// It's painted again whenever the screen or the zoom calls for other pixels.
view Canvas(subject: Subject, finish: Finish, label: Str, zoom: F64) {
  var canvas: HTMLCanvasElement? = none
  var screen_pixels = 0.0

  live sheet = subject.sheet()
  live marks = subject.draw(finish)
  live pixels = pixels_for(@sheet, @screen_pixels * zoom)

  fn watch(element: HTMLCanvasElement) {
    @canvas = element
    measure(element)
    ResizeObserver(_ => measure(element)).observe(element)
  }

  fn measure(element: HTMLCanvasElement) {
    if window.match_media("print").matches { return }
    @screen_pixels = F64(element.client_width) * window.device_pixel_ratio
  }

  fn paint() {
    if @canvas is some(canvas) { painter.paint(canvas, @marks, @sheet, @pixels) }
  }

  // A window that moves to a sharper screen keeps its size, so the observer doesn't hear of it.
  task follow_screen {
    loop {
      _ = await window.match_media("(resolution: {window.device_pixel_ratio}dppx)").next_change()
      if @canvas is some(canvas) { measure(canvas) }
    }
  }

  task repaint {
    run while @pixels.0 > 0
    restart on @marks, @pixels

    paint()
  }

  <canvas role="img" aria-label={label} on.mount={watch(element)}></canvas>
  <Printer subject={subject} canvas={@canvas} on.done={paint()}/>
}

// The canvas's size if it's to be `wanted` pixels wide, or as near to that as a screen allows.
fn pixels_for(sheet: Sheet, wanted: F64) -> (Int, Int) {
  (full_width, full_height) = sheet.pixels()
  width =
    wanted.round().to_int_clamped(0, longest_on_screen * full_width / max(full_width, full_height))
  (width, width * full_height / full_width)
}
