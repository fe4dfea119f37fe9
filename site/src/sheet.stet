// Everything that a person chooses about the sheet that a plate is drawn on. None of it reaches the
// mushroom, which is grown from its Design alone.

pub const pixels_per_inch = 300

// Lengths of paper are in micrometers.
const mm = 1000
const inch = 25_400

// Classic is printed to fit any paper, so its sides give only its shape and its pixels.
pub table Paper | label: Str   | short_side: Int | long_side: Int {
  classic       | "Classic"    | 45 * inch / 4   | 15 * inch
  a4            | "A4"         | 210 * mm        | 297 * mm
  a3            | "A3"         | 297 * mm        | 420 * mm
  a2            | "A2"         | 420 * mm        | 594 * mm
  letter        | "Letter"     | 17 * inch / 2   | 11 * inch
  in8x10        | "8 × 10 in"  | 8 * inch        | 10 * inch
  in11x14       | "11 × 14 in" | 11 * inch       | 14 * inch
  in16x20       | "16 × 20 in" | 16 * inch       | 20 * inch
}

pub table WayUp | label: Str {
  wide          | "Wide"
  upright       | "Upright"
}

pub table Ground | label: Str {
  tinted         | "Tinted"
  white          | "White"
}

pub data Sheet {
  paper: Paper = :classic,
  way_up: WayUp = :wide,
  ground: Ground = :tinted,
  wants_life_size: Bool = false,
}

// Its width, and then its height.
fn Sheet.sides(self) -> (Int, Int) {
  match @way_up {
    :wide => (@paper.long_side, @paper.short_side)
    :upright => (@paper.short_side, @paper.long_side)
  }
}

// The width and height of its saved picture.
pub fn Sheet.pixels(self) -> (Int, Int) {
  claim is_nearest_pixel(result.0, @sides().0) and is_nearest_pixel(result.1, @sides().1)
  claim (result.0 > result.1) == (@way_up == :wide)
  claim if @paper == :classic { result == (4500, 3375) or result == (3375, 4500) }

  (width, height) = @sides()
  ((width * pixels_per_inch + inch / 2) / inch, (height * pixels_per_inch + inch / 2) / inch)
}

spec fn is_nearest_pixel(pixels: Int, micrometers: Int) -> Bool {
  (pixels * 25_400 - micrometers * 300).abs() <= 12_700
}
