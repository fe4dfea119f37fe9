// A picture is a plain list of marks, so a test can read it, and it can be painted at any size.
import colors { Color, rgb }
import ../plane { Outline, Point, mix }

pub const paper = rgb(245, 237, 217)
pub const ink = rgb(52, 38, 28)
pub const cream = rgb(252, 247, 232)
pub const umber = rgb(112, 80, 48)

// A gradient's colors are evenly spaced.
pub type Paint =
  | flat(Color)
  | linear(from: Point, to: Point, colors: List<Color>)
  | radial(middle: Point, radius: F64, colors: List<Color>)

// A wash leaves out the thousands of fine lines and dots, so that it can keep up with a dial.
pub type Finish = wash | engraved

pub type Lettering = roman | italic | spaced

// `at` is the middle of the baseline. Words that are longer than `room` are made smaller, down to
// `least_size`, and then squeezed to fit.
pub data Label {
  text: Text,
  at: Point,
  size: F64,
  least_size: F64,
  lettering: Lettering,
  room: F64,
}

pub type Mark =
  | fill(outlines: List<Outline>, paint: Paint)
  | stroke(lines: List<Outline>, color: Color, width: F64)
  | dots(points: List<Point>, color: Color, radius: F64)
  | words(Label)
  | inside(outline: Outline, marks: List<Mark>)
  | shrunk(toward: Point, share: F64, marks: List<Mark>)

pub type Marks = List<Mark>

pub fn label(
  text: Str,
  at: Point,
  size: F64,
  lettering: Lettering = :roman,
  room: F64 = 1440.0,
) -> Mark {
  :words(Label { text, at, size, least_size: size, lettering, room })
}

// A painted shape with a line of ink round it. Its `detail` is kept inside that line.
pub fn inked(outline: Outline, paint: Paint, width: F64 = 1.2, detail: Marks = []) -> Marks {
  var marks: Marks = [:fill([outline], paint)]
  if not detail.is_empty() { marks.push(:inside(outline, detail)) }
  marks + [:stroke([outline + outline[..1]], ink, width)]
}

// A line that swells and thins, as an engraver's does. Each point comes with its width.
pub fn ribbon(spine: [(Point, F64)]) -> Outline {
  var left = Outline(), right = Outline()
  for i, (at, width) in spine {
    along = spine[min(i + 1, spine.size - 1)].0 - spine[max(i - 1, 0)].0
    across = along.normalize_or_zero().perpendicular() * (width / 2.0)
    left.push(at + across)
    right.push(at - across)
  }

  left + right.reversed()
}

pub fn blend(from: Color, to: Color, share: F64) -> Color {
  (a, b) = (from.to_oklab(), to.to_oklab())
  colors.oklab(mix(a.0, b.0, share), mix(a.1, b.1, share), mix(a.2, b.2, share))
}

pub fn thinned(color: Color, opacity: F64) -> Color {
  color.with_alpha(u8((opacity * 255.0).to_int_clamped(0, 255)))
}

// One color at several opacities, for a gradient.
pub fn fading(color: Color, opacities: [F64]) -> List<Color> {
  opacities.map(opacity => thinned(color, opacity))
}
