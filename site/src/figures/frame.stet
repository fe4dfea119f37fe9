// Draws all that's round the figures: the ground, the border and the lettering.
import colors { rgb }
import random
import ../design { Design }
import ../plane { Outline, Point, Rect, point, sweep }
import ../sheet { Margin, Sheet }
import ../words
import ./marks { Label, Mark, Marks, blend, ink, label, paper, thinned, umber }

// This is at least 7 point on every paper, and 5.9 once it's shrunk to suit the margin.
const smallest_lettering = 18.0

const name_size = 50.0

// The ways to set the lettering. It takes `head` and `foot` of the height inside the border. The
// name's baseline is `name_drop` down, and it leaves `beside_name` of the width. A long name is set
// smaller, as far as `least_name`, and is then squeezed.
table Style    | head: F64 | foot: F64 | name_drop: F64 | beside_name: F64 | least_name: F64 {
  wide_classic | 120.0     | 58.0      | 76.0           | 608.0            | name_size
  wide         | 120.0     | 74.0      | 76.0           | 608.0            | smallest_lettering
  upright      | 154.0     | 90.0      | 112.0          | 88.0             | smallest_lettering
}

fn style_of(sheet: Sheet) -> Style {
  match sheet.way_up {
    :wide => if sheet.paper.is_real { :wide } else { :wide_classic }
    :upright => :upright
  }
}

// The whole sheet, with `contents` inside its border. Only the ground keeps its size, whatever the
// margin.
pub fn around(contents: Marks, design: Design, sheet: Sheet) -> Marks {
  (framed, share) = (draw(design, sheet) + contents, sheet.shrunk_share())
  blank(sheet) + if share == 1.0 { framed } else { [:shrunk(sheet.size() / 2.0, share, framed)] }
}

// The border and its lettering.
pub fn draw(design: Design, sheet: Sheet) -> Marks {
  rules: Marks = [
    :stroke([border(sheet).outline()], ink, 2.0),
    :stroke([border(sheet).inset(7.0).outline()], ink, 0.7),
  ]
  rules + lettering(design, sheet)
}

fn edge(sheet: Sheet) -> Rect {
  Rect { left: 0.0, top: 0.0, right: sheet.size().x, bottom: sheet.size().y }
}

// On a real paper, it's laid out just inside the narrow margin.
fn border(sheet: Sheet) -> Rect {
  bare_edge = F64(Margin.narrow.millimeters) * sheet.units_per_mm()
  edge(sheet).inset(if sheet.paper.is_real { bare_edge + 3.0 } else { 36.0 })
}

// The part of the sheet that the lettering leaves for the figures and their captions.
pub fn field(sheet: Sheet) -> Rect {
  Rect { left, top, right, bottom } = border(sheet)
  (head, foot) = (style_of(sheet).head, style_of(sheet).foot)
  stated = if sheet.states_scale() { 22.0 } else { 0.0 }
  Rect { left: left + 54.0, top: top + head + stated, right: right - 54.0, bottom: bottom - foot }
}

fn blank(sheet: Sheet) -> Marks {
  (size, whole) = (sheet.size(), edge(sheet).outline())
  if sheet.ground == :white { return [:fill([whole], :flat(rgb(255, 255, 255)))] }

  var dice = random.new(1)
  tones = [0.0, 0.0, 0.0, 0.025, 0.11].map(share => blend(paper, umber, share))
  flecks = List.filled_by(1500, _ => point(dice.float(), dice.float()) * size)
  [
    :fill([whole], :radial(size / 2.0, size.length() / 2.0, tones)),
    :dots(flecks, thinned(umber, 0.1), 0.7),
  ]
}

// The mushroom's name along the top, and its description along the bottom. An upright sheet gives
// the name a line of its own, and the description two.
fn lettering(design: Design, sheet: Sheet) -> Marks {
  Rect { left, top, right, bottom } = border(sheet)
  (middle, width) = ((left + right) / 2.0, right - left)
  number = "PLATE {words.roman(design.number)}"
  style = style_of(sheet)
  var marks: Marks = [
    label(
      "FUNGI IMAGINARII",
      point(left + 160.0, top + 56.0),
      smallest_lettering,
      lettering: :spaced,
    ),
    label(
      number,
      point(right - 144.0, top + 56.0),
      smallest_lettering,
      lettering: :spaced,
      room: 220.0,
    ),
    :words(Label {
      text: words.name(design),
      at: point(middle, top + style.name_drop),
      size: name_size,
      least_size: style.least_name,
      lettering: :italic,
      room: width - style.beside_name,
    }),
  ]
  lines = words.sentences(design)
    .chunks(if sheet.way_up == :wide { 4 } else { 2 })
    .map(line => line.join(" "))
  for i, line in lines {
    y = bottom - 32.0 - 26.0 * F64(lines.size - 1 - i)
    marks.push(label(line, point(middle, y), 20.0, room: width - 88.0))
  }

  marks
}

// How far below a caption's title its next two baselines are. The layout leaves room by these.
pub const detail_drop = 25.0
pub const bar_drop = detail_drop + 24.0

// A figure's title, and a line of detail under it.
pub fn caption(at: Point, title: Str, detail: Str) -> Marks {
  [label(title, at, 23.0), label(detail, at + point(0.0, detail_drop), 20.0, lettering: :italic)]
}

// A scale bar as a third line, for the caption that's at this point.
pub fn caption_bar(at: Point, scale: F64) -> Marks { inline_bar(at + point(0.0, bar_drop), scale) }

// A bar three centimeters long, for a figure that's drawn at `scale` to the millimeter.
pub fn scale_bar(left: Point, scale: F64) -> Marks {
  [ruler(left, scale), label("3 cm", left + point(15.0 * scale, 24.0), 20.0, lettering: :italic)]
}

// The same as one line, with its length beside it. `middle` is on the baseline.
fn inline_bar(middle: Point, scale: F64) -> Marks {
  left = middle - point(15.0 * scale + 24.0, 0.0)
  [
    ruler(left - point(0.0, 1.0), scale),
    label("3 cm", left + point(30.0 * scale + 29.0, 0.0), 20.0, lettering: :italic),
  ]
}

// A statement of the scale and the one bar for it, side by side under the mushroom's name.
pub fn stated_bar(statement: Str, sheet: Sheet, scale: F64) -> Marks {
  (words_width, bar_width) = (10.0 * F64(statement.char_count()), 30.0 * scale + 48.0)
  middle = point(sheet.size().x / 2.0, field(sheet).top - 26.0)
  [label(statement, middle - point(bar_width / 2.0 + 8.0, 0.0), 21.0, room: words_width + 16.0)]
    + inline_bar(middle + point(words_width / 2.0 + 8.0, 0.0), scale)
}

fn ruler(left: Point, scale: F64) -> Mark {
  ticks = sweep(3, t => left + point(30.0 * t * scale, 0.0))
  var lines: List<Outline> = [ticks]
  for at in ticks { lines.push([at, at - point(0.0, 7.0)]) }
  :stroke(lines, ink, 1.1)
}
