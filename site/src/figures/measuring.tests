// Helpers that measure a list of marks, as someone with a ruler would.
import ../plane { Point, Rect }
import ./marks { Label, Mark, Marks, ink }

// How long each scale bar is, from its first tick to its last.
pub fn bar_lengths(marks: [Mark]) -> List<F64> {
  marks.filter_map(mark => {
    :stroke(lines, color, _) = mark else return none
    if color != ink or lines.map(line => Int(line.size)) != [4, 2, 2, 2, 2] { return none }
    some(lines[4][0].x - lines[1][0].x)
  })
}

pub fn labels(marks: [Mark]) -> List<Label> {
  marks.filter_map(mark => if mark is :words(label) { some(label) } else { none })
}

// A sheet's marks as they were laid out, and the share of that size at which they're painted.
pub fn unshrunk(marks: [Mark]) -> (Marks, F64) {
  some(:shrunk(_, share, inner)) = marks.last() else return (marks, 1.0)
  (marks[..marks.size - 1] + inner, share)
}

// The box round all that these marks paint.
pub fn box_of(marks: [Mark]) -> Rect {
  var box = nothing
  for mark in marks {
    match mark {
      :fill(outlines, _) => for outline in outlines { box = joined(box, round(outline, 0.0)) }
      :stroke(lines, _, width) => for line in lines { box = joined(box, round(line, width / 2.0)) }
      :dots(points, _, radius) => box = joined(box, round(points, radius))
      :words(label) => box = joined(box, lettered(label))
      :inside(outline, inner) => box = joined(box, shared(round(outline, 0.0), box_of(inner)))
      :shrunk(toward, share, inner) => {
        corners = box_of(inner).outline().map(corner => toward.mix(corner, share))
        box = joined(box, round(corners, 0.0))
      }
    }
  }

  box
}

pub fn overlap(a: Rect, b: Rect) -> Bool {
  shared(a, b).width() > 0.0 and shared(a, b).height() > 0.0
}

pub fn is_within(inner: Rect, outer: Rect) -> Bool { shared(inner, outer) == inner }

const nothing = Rect { left: 1e9, top: 1e9, right: -1e9, bottom: -1e9 }

fn round(points: [Point], margin: F64) -> Rect {
  var box = nothing
  for at in points {
    box = joined(box, Rect {
      left: at.x - margin,
      top: at.y - margin,
      right: at.x + margin,
      bottom: at.y + margin,
    })
  }

  box
}

// The typeface is the browser's to choose, so this allows for a broad one.
fn lettered(label: Label) -> Rect {
  letter = if label.lettering == :spaced { 0.7 * label.size + 3.0 } else { 0.49 * label.size }
  half = min(letter * F64(label.text.char_count()), label.room) / 2.0
  (x, y) = (label.at.x, label.at.y)
  Rect {
    left: x - half,
    top: y - 0.75 * label.size,
    right: x + half,
    bottom: y + 0.25 * label.size,
  }
}

fn joined(a: Rect, b: Rect) -> Rect {
  Rect {
    left: min(a.left, b.left),
    top: min(a.top, b.top),
    right: max(a.right, b.right),
    bottom: max(a.bottom, b.bottom),
  }
}

fn shared(a: Rect, b: Rect) -> Rect {
  Rect {
    left: max(a.left, b.left),
    top: max(a.top, b.top),
    right: min(a.right, b.right),
    bottom: min(a.bottom, b.bottom),
  }
}
