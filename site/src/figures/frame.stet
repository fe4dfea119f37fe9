// Draws all that's round the figures: the ground, the border and the lettering.
import colors { rgb }
import random
import ../design { Design }
import ../plane { Outline, Point, Rect, point, sweep }
import ../sheet { Sheet }
import ../words
import ./marks { Mark, Marks, blend, ink, label, paper, thinned, umber }

pub const width = 1600.0
pub const height = 1200.0

// The part of the sheet that's left for the figures and their captions.
pub const field = Rect { left: 90.0, top: 156.0, right: 1510.0, bottom: 1106.0 }

pub fn draw(design: Design, sheet: Sheet) -> Marks {
  rules: Marks = [:stroke([border(36.0)], ink, 2.0), :stroke([border(43.0)], ink, 0.7)]
  blank(sheet) + rules + lettering(design)
}

fn blank(sheet: Sheet) -> Marks {
  if sheet.ground == :white { return [:fill([border(0.0)], :flat(rgb(255, 255, 255)))] }

  var dice = random.new(1)
  tones = [0.0, 0.0, 0.0, 0.025, 0.11].map(share => blend(paper, umber, share))
  flecks = List.filled_by(1500, _ => point(dice.float() * width, dice.float() * height))
  [
    :fill([border(0.0)], :radial(point(width, height) / 2.0, 1000.0, tones)),
    :dots(flecks, thinned(umber, 0.1), 0.7),
  ]
}

// The mushroom's name along the top, and its description along the bottom.
fn lettering(design: Design) -> Marks {
  [
    label("FUNGI IMAGINARII", point(196.0, 92.0), 18.0, lettering: :spaced),
    label(
      "PLATE {words.roman(design.number)}",
      point(1420.0, 92.0),
      18.0,
      lettering: :spaced,
      room: 220.0,
    ),
    label(words.name(design), point(800.0, 112.0), 50.0, lettering: :italic, room: 920.0),
    label(words.description(design), point(800.0, 1132.0), 20.0),
  ]
}

// A figure's title, and a line of detail under it.
pub fn caption(at: Point, title: Str, detail: Str) -> Marks {
  [label(title, at, 23.0), label(detail, at + point(0.0, 25.0), 20.0, lettering: :italic)]
}

// A bar three centimeters long, for a figure that's drawn at `scale` to the millimeter.
pub fn scale_bar(left: Point, scale: F64) -> Marks {
  [ruler(left, scale), label("3 cm", left + point(15.0 * scale, 24.0), 20.0, lettering: :italic)]
}

// The same as one line of a caption, with its length beside it. `middle` is on the baseline.
pub fn caption_bar(middle: Point, scale: F64) -> Marks {
  left = middle - point(15.0 * scale + 24.0, 0.0)
  [ruler(left - point(0.0, 1.0), scale), label("3 cm", left + point(30.0 * scale + 29.0, 0.0), 20.0, lettering: :italic)]
}

fn ruler(left: Point, scale: F64) -> Mark {
  ticks = sweep(3, t => left + point(30.0 * t * scale, 0.0))
  var lines: List<Outline> = [ticks]
  for at in ticks { lines.push([at, at - point(0.0, 7.0)]) }
  :stroke(lines, ink, 1.1)
}

fn border(inset: F64) -> Outline {
  (right, bottom) = (width - inset, height - inset)
  [
    point(inset, inset),
    point(right, inset),
    point(right, bottom),
    point(inset, bottom),
    point(inset, inset),
  ]
}
