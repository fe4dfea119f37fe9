// Everything that a person chooses about the sheet that a plate is drawn on. None of it reaches the
// mushroom, which is grown from its Design alone.
import ./plane { Point, point }

pub const pixels_per_inch = 300

// Lengths of paper are in micrometers.
const mm = 1000
pub const inch = 25_400

// A real paper has a size of its own. One that isn't real is printed to fit whatever is in the
// printer, so its sides give only its shape and its pixels, and it has no margin or stated scale.
//
// Marks are measured in units, and `units` is how many go along the long side. A small paper needs
// nearly as many as a large one, so that its lettering leaves room for the figures.
pub table Paper | label: Str   | is_real: Bool | short_side: Int | long_side: Int | units: Int {
  classic       | "Classic"    | false         | 45 * inch / 4   | 15 * inch      | 1600
  a4            | "A4"         | true          | 210 * mm        | 297 * mm       | 1980
  a3            | "A3"         | true          | 297 * mm        | 420 * mm       | 2100
  a2            | "A2"         | true          | 420 * mm        | 594 * mm       | 2200
  letter        | "Letter"     | true          | 17 * inch / 2   | 11 * inch      | 1815
  in8x10        | "8 × 10 in"  | true          | 8 * inch        | 10 * inch      | 1700
  in11x14       | "11 × 14 in" | true          | 11 * inch       | 14 * inch      | 1890
  in16x20       | "16 × 20 in" | true          | 16 * inch       | 20 * inch      | 1900
}

pub table WayUp | label: Str {
  wide          | "Wide"
  upright       | "Upright"
}

pub table Ground | label: Str {
  tinted         | "Tinted"
  white          | "White"
}

// How wide a real paper's margin is, along its two long edges.
pub table Margin | millimeters: Int {
  narrow         | 10
  medium         | 20
  broad          | 30
}

pub data Sheet {
  paper: Paper = :classic,
  margin: Margin = :narrow,
  way_up: WayUp = :wide,
  ground: Ground = :tinted,
  wants_life_size: Bool = false,
}

// Its width and height, in micrometers.
pub fn Sheet.sides(self) -> (Int, Int) {
  match @way_up {
    :wide => (@paper.long_side, @paper.short_side)
    :upright => (@paper.short_side, @paper.long_side)
  }
}

pub fn Sheet.millimeters(self) -> Point { point(F64(@sides().0), F64(@sides().1)) / F64(mm) }

// Its width and height in units.
pub fn Sheet.size(self) -> Point {
  (width, height) = @sides()
  point(F64(width * @paper.units), F64(height * @paper.units)) / F64(@paper.long_side)
}

// How many units make a millimeter of the paper, for what isn't shrunk to suit the margin.
pub fn Sheet.units_per_mm(self) -> F64 { F64(@paper.units * mm) / F64(@paper.long_side) }

// The same for what's inside the border, so that a length there is true once it has been shrunk.
pub fn Sheet.inner_units_per_mm(self) -> F64 { @units_per_mm() / @shrunk_share() }

// A plate is laid out for the narrow margin, and then drawn at this share of that size.
pub fn Sheet.shrunk_share(self) -> F64 { F64(@shrunk_ratio().0) / F64(@shrunk_ratio().1) }

fn Sheet.shrunk_ratio(self) -> (Int, Int) {
  claim 0 < result.0 <= result.1
  claim (result.0 == result.1) == (@paper == :classic or @margin.millimeters == 10)
  claim if @paper != :classic { excess_margin(@paper.short_side, result, @margin) == 0 }

  // A mount of the chosen width covers nothing but ground, on any side.
  claim if @paper != :classic {
    excess_margin(@sides().0, result, @margin) >= 0
      and excess_margin(@sides().1, result, @margin) >= 0
  }

  if not @paper.is_real { return (1, 1) }
  (
    @paper.short_side - 2 * @margin.millimeters * mm,
    @paper.short_side - 2 * Margin.narrow.millimeters * mm,
  )
}

// How much more than its two margins is left of a side, once all but 10 mm at each end of it has
// shrunk by `ratio`. It's multiplied through, to keep it whole.
spec fn excess_margin(side: Int, ratio: (Int, Int), margin: Margin) -> Int {
  (side - 2000 * margin.millimeters) * ratio.1 - (side - 20_000) * ratio.0
}

pub fn Sheet.states_scale(self) -> Bool { @wants_life_size and @paper.is_real }

// The width and height of its saved picture.
pub fn Sheet.pixels(self) -> (Int, Int) {
  claim is_nearest_pixel(result.0, @sides().0) and is_nearest_pixel(result.1, @sides().1)
  claim (result.0 > result.1) == (@way_up == :wide)
  claim if @paper == :classic { result == (4500, 3375) or result == (3375, 4500) }

  (width, height) = @sides()
  ((width * pixels_per_inch + inch / 2) / inch, (height * pixels_per_inch + inch / 2) / inch)
}

spec fn is_nearest_pixel(pixels: Int, micrometers: Int) -> Bool {
  (pixels * 25_400 - micrometers * 300).abs() <= 12_700
}
