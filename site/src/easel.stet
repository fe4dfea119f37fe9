import browser
import extra/zoomable { Zoom, Zoomable }
import ./figures/growth
import ./figures/marks { Finish, Marks }
import ./figures/plate
import ./painter
import ./sheet { Ground, Sheet, inch }
import ./specimen { Specimen, Spread }

// This is about the longest canvas that a phone allows.
const longest_on_screen = 4500

pub type Subject = plate(Specimen, Sheet) | growth(Specimen, Spread, Ground)

fn Subject.draw(self, finish: Finish) -> Marks {
  match self {
    :plate(specimen, sheet) => plate.draw(specimen, sheet, finish)
    :growth(specimen, spread, ground) => growth.draw(specimen, spread, ground, finish)
  }
}

fn Subject.sheet(self) -> Sheet {
  match self {
    :plate(_, sheet) => sheet
    :growth(_, _, ground) => growth.sheet_for(ground)
  }
}

// The canvas's size if it's to be `wanted` pixels wide, or as near to that as a screen allows.
fn screen_pixels_for(sheet: Sheet, wanted: F64) -> (Int, Int) {
  (full_width, full_height) = sheet.pixels()
  width =
    wanted.round().to_int_clamped(0, longest_on_screen * full_width / max(full_width, full_height))
  (width, width * full_height / full_width)
}

// When Chromium prints a canvas, it rounds the size of its pixels down to whole 64ths of a CSS
// pixel. At 300 to the inch, that would shrink the plate by 2.3%. So these are a hair over a whole
// number of `sixty_fourths`, of which 20 give 307 to the inch.
fn printer_pixels_for(sheet: Sheet, sixty_fourths: Int) -> (Int, Int) {
  if not sheet.paper.is_real { return sheet.pixels() }

  (width, height) = sheet.sides()
  (per_inch, hair) = (96 * 64, 20)
  (
    (width - hair) * per_inch / (inch * sixty_fourths),
    (height - hair) * per_inch / (inch * sixty_fourths),
  )
}

// It holds the one rule that tells the printer which paper to use.
var page_styles = CSSStyleSheet()

task adopt_page_styles {
  document.adopted_style_sheets = document.adopted_style_sheets + [@page_styles]
}

fn page_rule(sheet: Sheet) -> Text {
  size = sheet.millimeters()
  if sheet.paper.is_real { return "@page \{ size: {size.x}mm {size.y}mm; margin: 0 }" }
  way_up = if sheet.way_up == :wide { "landscape" } else { "portrait" }
  "@page \{ size: {way_up}; margin: 1cm }"
}

// A canvas that shows the subject. It's painted again to suit the screen, the zoom or the printer.
// `finish` is only for the screen, since a printout is always engraved.
pub view Easel(subject: Subject, finish: Finish, label: Str) {
  var canvas: HTMLCanvasElement? = none
  var screen_pixels = 0.0
  var zoom = Zoom.new()

  live sheet = subject.sheet()
  live marks = subject.draw(finish)

  // The zoom is rounded up, so that a pinch doesn't repaint at every move.
  live pixels = screen_pixels_for(@sheet, @screen_pixels * @zoom.scale.ceil())

  fn watch(element: HTMLCanvasElement) {
    @canvas = element
    measure(element)
    ResizeObserver(_ => measure(element)).observe(element)
    window.on_beforeprint(_ => paint_for_printer(element))
    window.on_afterprint(_ => painter.paint(element, @marks, @sheet, @pixels))
  }

  // A browser that can't hold all of a large paper's pixels still prints it at its full size.
  fn paint_for_printer(element: HTMLCanvasElement) {
    engraved = subject.draw(:engraved)
    painter.paint(element, engraved, @sheet, printer_pixels_for(@sheet, 20))
    if not painter.is_painted(element) {
      painter.paint(element, engraved, @sheet, printer_pixels_for(@sheet, 32))
    }
  }

  fn measure(element: HTMLCanvasElement) {
    if window.match_media("print").matches { return }
    @screen_pixels = F64(element.client_width) * window.device_pixel_ratio
  }

  // A window that moves to a sharper screen keeps its size, so the observer doesn't hear of it.
  task follow_screen {
    loop {
      _ = await window.match_media("(resolution: {window.device_pixel_ratio}dppx)").next_change()
      if @canvas is some(canvas) { measure(canvas) }
    }
  }

  task ask_for_paper {
    restart on @sheet

    @page_styles.replace_sync(page_rule(@sheet))
  }

  task repaint {
    run while @pixels.0 > 0
    restart on @marks, @pixels

    if @canvas is some(canvas) { painter.paint(canvas, @marks, @sheet, @pixels) }
  }

  <div
    class="frame {@sheet.ground.name}"
    class.full-size={@sheet.paper.is_real}
    style.--paper-width="{@sheet.millimeters().x}mm"
    style.--shape={@sheet.size().x / @sheet.size().y}
  >
    <Zoomable label="Look closer" zoom={edit @zoom} most={5.0}>
      <canvas role="img" aria-label={label} on.mount={watch(element)}></canvas>
    </Zoomable>
  </div>
}
