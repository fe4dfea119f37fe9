// Points and outlines in the plane, and the small sums that shape them.
import math { tau }
import vectors { Vec2 }

pub type Point = Vec2<F64>
pub type Outline = List<Point>

pub data Rect { left: F64, top: F64, right: F64, bottom: F64 }

pub fn Rect.width(self) -> F64 { @right - @left }

pub fn Rect.height(self) -> F64 { @bottom - @top }

pub fn Rect.inset(self, by: F64) -> Rect {
  Rect { left: @left + by, top: @top + by, right: @right - by, bottom: @bottom - by }
}

pub fn Rect.outline(self) -> Outline {
  [
    point(@left, @top),
    point(@right, @top),
    point(@right, @bottom),
    point(@left, @bottom),
    point(@left, @top),
  ]
}

pub fn point(x: F64, y: F64) -> Point { Point { x, y } }

pub fn polar(radius: F64, angle: F64) -> Point { point(angle.cos(), angle.sin()) * radius }

pub fn mix(from: F64, to: F64, share: F64) -> F64 { from + (to - from) * share }

// Rises gently from 0.0 at `from` to 1.0 at `to`.
pub fn ease(from: F64, to: F64, x: F64) -> F64 {
  share = ((x - from) / (to - from)).clamp(0.0, 1.0)
  share * share * (3.0 - 2.0 * share)
}

// A hump that's 1.0 high at zero, and has nearly gone by 2.0.
pub fn hump(x: F64) -> F64 { (-x * x).exp() }

// What `f` gives from 0.0 to 1.0, in this many even steps.
pub fn sweep<T: Owned>(steps: Size, f: fn(F64) -> T) -> List<T> {
  List.filled_by(steps + 1, i => f(F64(i) / F64(steps)))
}

pub fn circle(middle: Point, radius: F64, steps: Size = 120) -> Outline {
  sweep(steps, t => middle + polar(radius, t * tau))
}

pub fn area(outline: [Point]) -> F64 {
  var twice = 0.0
  for i, corner in outline { twice += corner.cross(outline[(i + 1) % outline.size]) }
  twice.abs() / 2.0
}

// The part of a convex outline that's nearer to `site` than to `other`.
pub fn nearer_part(outline: [Point], site: Point, other: Point) -> Outline {
  between = site.mix(other, 0.5)
  var part = Outline()
  for i, corner in outline {
    next = outline[(i + 1) % outline.size]
    (past, next_past) = ((corner - between).dot(other - site), (next - between).dot(other - site))
    if past <= 0.0 { part.push(corner) }
    if (past <= 0.0) != (next_past <= 0.0) {
      part.push(corner.mix(next, past / (past - next_past)))
    }
  }

  part
}

// A function from 0.0 to 1.0 that's been worked out in advance, for one that's slow and much used.
pub type Curve { values: List<F64> }

pub fn Curve.new(steps: Size, f: fn(F64) -> F64) -> Curve { Curve { values: sweep(steps, f) } }

pub fn Curve.at(self, t: F64) -> F64 {
  place = t.clamp(0.0, 1.0) * F64(@values.size - 1)
  before = place.to_int_clamped(0, @values.size - 2)
  mix(@values[before], @values[before + 1], place - F64(before))
}

expect [0.0, 0.25, 1.0].map(t => Curve(2, x => x * x).at(t)) == [0.0, 0.125, 1.0]
