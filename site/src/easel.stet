import browser
import extra/zoomable { Zoom, Zoomable }
import ./figures/growth
import ./figures/marks { Finish, Marks }
import ./figures/plate
import ./painter
import ./sheet { Ground, Sheet }
import ./specimen { Specimen, Spread }

// This is about the longest canvas that a phone allows.
const longest_on_screen = 4500

pub type Subject = plate(Specimen, Sheet) | growth(Specimen, Spread, Ground)

fn Subject.draw(self, finish: Finish) -> Marks {
  match self {
    :plate(specimen, sheet) => plate.draw(specimen, sheet, finish)
    :growth(specimen, spread, ground) => growth.draw(specimen, spread, ground, finish)
  }
}

fn Subject.sheet(self) -> Sheet {
  match self {
    :plate(_, sheet) => sheet
    :growth(_, _, ground) => Sheet { ground }
  }
}

fn widest_on_screen(sheet: Sheet) -> Int {
  (width, height) = sheet.pixels()
  longest_on_screen * width / max(width, height)
}

// A canvas that shows the subject. It's painted again to suit the screen, the zoom or the printer.
// `finish` is only for the screen, since a printout is always engraved.
pub view Easel(subject: Subject, finish: Finish, label: Str) {
  var canvas: HTMLCanvasElement? = none
  var screen_pixels = 0.0
  var zoom = Zoom.new()

  live sheet = subject.sheet()
  live marks = subject.draw(finish)

  // The zoom is rounded up, so that a pinch doesn't repaint at every move.
  live pixels =
    (@screen_pixels * @zoom.scale.ceil()).round().to_int_clamped(0, widest_on_screen(@sheet))

  fn watch(element: HTMLCanvasElement) {
    @canvas = element
    measure(element)
    ResizeObserver(_ => measure(element)).observe(element)
    window.on_beforeprint(
      _ => painter.paint(element, subject.draw(:engraved), @sheet, @sheet.pixels().0)
    )
    window.on_afterprint(_ => painter.paint(element, @marks, @sheet, @pixels))
  }

  fn measure(element: HTMLCanvasElement) {
    if window.match_media("print").matches { return }
    @screen_pixels = F64(element.client_width) * window.device_pixel_ratio
  }

  // A window that moves to a sharper screen keeps its size, so the observer doesn't hear of it.
  task follow_screen {
    loop {
      _ = await window.match_media("(resolution: {window.device_pixel_ratio}dppx)").next_change()
      if @canvas is some(canvas) { measure(canvas) }
    }
  }

  task repaint {
    run while @pixels > 0
    restart on @marks, @pixels

    if @canvas is some(canvas) { painter.paint(canvas, @marks, @sheet, @pixels) }
  }

  <div class="frame {@sheet.ground.name}" style.--shape={@sheet.size().x / @sheet.size().y}>
    <Zoomable label="Look closer" zoom={edit @zoom} most={5.0}>
      <canvas role="img" aria-label={label} on.mount={watch(element)}></canvas>
    </Zoomable>
  </div>
}
