// Prints the picture that's showing. The print rules in style.css hide the rest of the page.
import browser
import ./film
import ./painter
import ./sheet { Sheet, inch }
import ./subject { Subject }

// This waits for the picture to rest, so that it isn't painted for the screen while it's printed.
pub action print() {
  skip if running

  film.pause()
  await until film.finish == :engraved
  await next_draw()
  Window.print()
}

// Whenever the browser prints, this asks for the subject's paper and engraves it on the canvas. It
// shows nothing itself. After `on.done`, the canvas needs painting for the screen again.
pub view Printer(subject: Subject, canvas: HTMLCanvasElement?, on.done) {
  live sheet = subject.sheet()

  fn paint() {
    if canvas is some(element) { engrave(element, subject) }
  }

  task follow_printer {
    window.on_beforeprint(_ => paint())
    window.on_afterprint(_ => on.done())
    await until false
  }

  task ask_for_paper {
    restart on @sheet

    @page_styles.replace_sync(page_rule(@sheet))
  }
}

// When Chromium prints a canvas, it rounds the size of its pixels down to whole 64ths of a CSS
// pixel. At 300 to the inch, that would shrink the plate by 2.3%. So a printed pixel is a hair over
// a whole number of 64ths.
table Grain | sixty_fourths: Int {
  // That's 307 to the inch, which is the nearest to 300.
  fine      | 20
  // That's 192 to the inch, at which even an A2 is a canvas that a phone allows.
  coarse    | 32
}

// A browser that can't hold all of a large paper's pixels still prints it at its full size.
fn engrave(canvas: HTMLCanvasElement, subject: Subject) {
  (marks, sheet) = (subject.draw(:engraved), subject.sheet())
  painter.paint(canvas, marks, sheet, pixels_for(sheet, :fine))
  if not painter.is_painted(canvas) {
    painter.paint(canvas, marks, sheet, pixels_for(sheet, :coarse))
  }
}

fn pixels_for(sheet: Sheet, grain: Grain) -> (Int, Int) {
  if not sheet.paper.is_real { return sheet.pixels() }

  (width, height) = sheet.sides()
  (per_inch, hair) = (96 * 64, 20)
  (
    (width - hair) * per_inch / (inch * grain.sixty_fourths),
    (height - hair) * per_inch / (inch * grain.sixty_fourths),
  )
}

// It holds the one rule that tells the printer which paper to use.
var page_styles = CSSStyleSheet()

task adopt_page_styles {
  document.adopted_style_sheets = document.adopted_style_sheets + [@page_styles]
}

fn page_rule(sheet: Sheet) -> Text {
  size = sheet.millimeters()
  if sheet.paper.is_real { return "@page \{ size: {size.x}mm {size.y}mm; margin: 0 }" }
  way_up = if sheet.way_up == :wide { "landscape" } else { "portrait" }
  "@page \{ size: {way_up}; margin: 1cm }"
}
