// Paints marks on a canvas.
import browser
import colors { Color }
import math { tau }
import ./figures/marks { Label, Mark, Paint, ink }
import ./plane { Outline, Point }
import ./sheet { Sheet }

const typefaces =
  `"Iowan Old Style", "Palatino Linotype", Palatino, Georgia, "Liberation Serif", serif`

// Sizes the canvas to be this many pixels wide and high, and fills it with the sheet.
pub fn paint(canvas: HTMLCanvasElement, marks: [Mark], sheet: Sheet, pixels: (Int, Int)) {
  (width, height) = pixels
  canvas.width = width
  canvas.height = height
  pen = canvas.get_context("2d") else return
  pen.scale(F64(width) / sheet.size().x, F64(height) / sheet.size().y)
  pen.line_cap = :round
  pen.line_join = :round
  pen.text_align = :center
  for mark in marks { paint_mark(pen, mark) }
}

// A browser may leave a canvas blank if it's too large, and not say so. Every ground is opaque.
pub fn is_painted(canvas: HTMLCanvasElement) -> Bool {
  pen = canvas.get_context("2d") else return false
  last_pixel = pen.get_image_data(canvas.width - 1, canvas.height - 1, 1, 1) catch _ {
    return false
  }

  last_pixel.data.list()[3] > 0
}

fn paint_mark(pen: CanvasRenderingContext2D, mark: Mark) {
  match mark {
    :fill(outlines, paint) => {
      load(pen, paint)
      for outline in outlines {
        pen.begin_path()
        follow(pen, outline)
        pen.fill()
      }
    }
    :stroke(lines, color, width) => {
      pen.stroke_style = "{color}"
      pen.line_width = width
      for line in lines {
        pen.begin_path()
        follow(pen, line)
        pen.stroke()
      }
    }
    :dots(points, color, radius) => stipple(pen, points, color, radius)
    :words(label) => write(pen, label)
    :inside(outline, marks) => {
      pen.save()
      pen.begin_path()
      follow(pen, outline)
      pen.clip()
      for inner in marks { paint_mark(pen, inner) }
      pen.restore()
    }
    :shrunk(toward, share, marks) => {
      shift = toward * (1.0 - share)
      pen.save()
      pen.transform(share, 0, 0, share, shift.x, shift.y)
      for inner in marks { paint_mark(pen, inner) }
      pen.restore()
    }
  }
}

fn follow(pen: CanvasRenderingContext2D, line: [Point]) {
  for i, at in line {
    if i == 0 { pen.move_to(at.x, at.y) } else { pen.line_to(at.x, at.y) }
  }
}

fn load(pen: CanvasRenderingContext2D, paint: Paint) {
  match paint {
    :flat(color) => pen.fill_style = "{color}"
    :linear(from, to, colors) =>
      pen.fill_style = with_stops(pen.create_linear_gradient(from.x, from.y, to.x, to.y), colors)
    :radial(at, radius, colors) => pen.fill_style =
      with_stops(pen.create_radial_gradient(at.x, at.y, 0, at.x, at.y, radius), colors)
  }
}

fn with_stops(gradient: CanvasGradient, colors: [Color]) -> CanvasGradient {
  for i, color in colors {
    gradient.add_color_stop(F64(i) / F64(colors.size - 1), "{color}")
  }

  gradient
}

fn stipple(pen: CanvasRenderingContext2D, points: [Point], color: Color, radius: F64) {
  pen.fill_style = "{color}"
  for at in points {
    // A square is far quicker to paint, and at this size it looks the same.
    if radius < 1.0 {
      pen.fill_rect(at.x - 0.9 * radius, at.y - 0.9 * radius, 1.8 * radius, 1.8 * radius)
      continue
    }

    pen.begin_path()
    pen.arc(at.x, at.y, radius, 0, tau)
    pen.fill()
  }
}

fn write(pen: CanvasRenderingContext2D, label: Label) {
  slant = if label.lettering == :italic { "italic" } else { "normal" }
  pen.font = "{slant} {label.size}px {typefaces}"
  pen.letter_spacing = if label.lettering == :spaced { "3px" } else { "0px" }
  length = pen.measure_text(label.text).width
  if length > label.room {
    pen.font = "{slant} {max(label.size * label.room / length, label.least_size)}px {typefaces}"
  }

  pen.fill_style = "{ink}"
  pen.fill_text(label.text, label.at.x, label.at.y, label.room)
}
