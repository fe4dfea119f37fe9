// Measures the drawn print by walking round circles on it, and sets that beside the oldest gills.
import math { tau }
import ../design { Design }
import ../gills { Gill }
import ../plane { point }
import ../samples { gill_extremes, seeded }
import ../specimen { grow }

const middle = point(30.0, -70.0)
const print_radius = 150.0

// The last walk keeps just inside the rays' corners.
const near_rim = print_radius - 0.01

// A stretch of a circle, in turns. A print is its cap's mirror image, so these run the other way
// round from the chart's.
data Arc { from: F64, to: F64 }

fn Arc.width(self) -> F64 { @to - @from }

fn arc_within(shape: [Point], radius: F64) -> Arc {
  var turns = List<F64>()
  for i in 1..shape.size {
    (from, to) = (shape[i - 1] - middle, shape[i] - middle)
    if (from.length() < radius) == (to.length() < radius) { continue }

    at = from.mix(to, (radius - from.length()) / (to.length() - from.length()))
    turns.push(0.5 + at.y.atan2(-at.x) / tau)
  }

  [first, last] = turns.sorted() else panic("a circle goes once into a ray, and once out")
  Arc { from: first, to: last }
}

// What's left bare before each ray. That has no width where two rays have run together.
fn bare_arcs(shapes: [Outline], radius: F64) -> List<Arc> {
  dusty = shapes.map(shape => arc_within(shape, radius)).sorted_by(arc => arc.from)
  List.filled_by(dusty.size, i => Arc {
    from: if i == 0 { dusty[dusty.size - 1].to - 1.0 } else { dusty[i - 1].to },
    to: dusty[i].from,
  })
}

fn expect_true_print(design: Design) {
  specimen = grow(design)
  oldest = specimen.at(:elder)
  marks = draw(specimen, Disc { middle, radius: print_radius, girth: oldest.girth }, :wash)
  some(:fill(shapes, _)) = marks.last() else panic("a wash ends with the rays")

  // Every ray runs from the stem to the rim.
  hole = print_radius * F64(design.get(:stem_width)) / F64(design.get(:cap_width))
  for shape in shapes {
    radii = shape.map(at => (at - middle).length()).sorted()
    expect radii[0].is_near(hole, 0.01) and radii[radii.size - 1].is_near(print_radius, 0.01)
  }

  // At the rim there's a line for each gill, and those take up two fifths of it.
  at_rim = bare_arcs(shapes, near_rim)
  expect at_rim.size == oldest.gills.size
  var bare_share = 0.0
  for line in at_rim { bare_share += line.width() }
  expect bare_share.is_near(0.4, 0.001)

  for radius in sweep(37, t => mix(hole + 0.01, near_rim, t)) {
    for i, line in bare_arcs(shapes, radius) {
      gill = oldest.gills[i]
      past_end = print_radius * F64(gill.start) / F64(oldest.girth) - radius
      expect_line_under(gill, line, past_end, line.width() / at_rim[i].width())
    }
  }
}

// A line has its full breadth for all of its gill's length. Past that it has only a tip, which is
// just long enough to be seen on paper. `breadth` is 1.0 at the rim.
fn expect_line_under(gill: Gill, line: Arc, past_end: F64, breadth: F64) {
  expect if breadth > 1e-6 { line.from < F64(gill.angle) / 1e6 < line.to }
  expect if past_end <= 0.0 { breadth.is_near(1.0, 0.01) }
  expect if past_end >= 2.01 { breadth.abs() < 1e-6 }
}

test "each bare line in a spore print lies where its gill is, and is as long" (seed: u32) {
  set_time_limit(2m)
  expect_true_print(seeded(seed))
}

test "the bare lines are true to the gills with the dials at their ends" {
  set_time_limit(2m)
  for design in gill_extremes() { expect_true_print(design) }
}

test "the usual print has no bare line for a gill that's still 1.5 mm away" {
  specimen = grow(Design())
  oldest = specimen.at(:elder)
  shapes = ray_outlines(specimen, Disc { middle, radius: print_radius, girth: oldest.girth })

  // The cap's radius is 55 mm, and this walks round at 44.
  lines = bare_arcs(shapes, 120.0).count(line => line.width() > 1e-6)
  expect lines <= oldest.gills.count(gill => F64(gill.start) <= 45_500.0 * tau)
}
