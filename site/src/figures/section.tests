import math { tau }
import ../plane { area }
import ../samples { coded, gill_extremes, seeded }
import ../specimen { grow }

// The width of each shape in the section, from the back to the front.
fn widths(design: Design) -> List<F64> {
  draw(grow(design), Point.zero(), 400.0 / 96.84).filter_map(mark => {
    :fill(outlines, _) = mark else return none
    xs = outlines[0].map(at => at.x)
    some(try xs.max() - try xs.min())
  })
}

test "the section shows the mature cap's long gills, its short ones and what it wears" {
  var design = Design()
  design.has_veil = false
  design.has_ring = false
  [left, right, longer, shorter, shortest, cap] = widths(design) else panic("expected six shapes")

  // The mature cap is 96.84 mm wide, so a long gill runs 40.42 mm from the 16 mm stem.
  expect cap.is_near(400.0, 0.01) and left.is_near(166.96, 0.01) and right.is_near(left, 0.01)
  expect right > longer > shorter > shortest
  design.has_ring = true
  expect widths(design).size == 8
  design.has_veil = true
  expect widths(design).size > 8
}

// How far from the axis the short gills behind the knife begin, in millimeters. Those are the ones
// before the next long gill.
fn short_starts(specimen: Specimen, stem_radius: F64) -> List<F64> {
  var starts = List<F64>()
  for gill in specimen.at(:mature).gills[1..] {
    start = F64(gill.start) / 1000.0 / tau
    if start <= stem_radius { break }
    starts.push(start)
  }

  starts.sorted()
}

// How low a shape comes on the sheet at `x`.
fn lowest_at(shape: [Point], x: F64) -> F64 {
  var heights = List<F64>()
  for i in 1..shape.size {
    (from, to) = (shape[i - 1], shape[i])
    if (from.x < x) != (to.x < x) {
      heights.push(mix(from.y, to.y, (x - from.x) / (to.x - from.x)))
    }
  }

  heights.max() else panic("the shape doesn't reach that far")
}

fn spans(shape: [Point], from: F64, to: F64) -> Bool {
  xs = shape.map(at => at.x).sorted()
  xs[0].is_near(from, 0.001) and xs[xs.size - 1].is_near(to, 0.001)
}

// Returns how many short gills the section shows.
fn expect_true_section(take design: Design) -> Int {
  design.has_veil = false
  design.has_ring = false
  specimen = grow(design)
  stem = F64(design.get(:stem_width)) / 2.0
  rim = mix(stem, F64(design.get(:cap_width)) / 2.0, 0.86)
  var shapes = List<Outline>()
  for mark in draw(specimen, Point.zero(), 4.0) {
    if mark is :fill(outlines, _) { shapes += outlines }
  }

  // The flesh comes last. Everything is measured in millimeters by it, from level with its rim.
  flesh_shape = shapes.pop() else panic("nothing is drawn")
  edge = flesh_shape.max_by(at => at.x) else panic("the flesh has no outline")
  blades = shapes.map(shape => shape.map(at => (at - point(0.0, edge.y)) * (rim / edge.x)))
  starts = short_starts(specimen, stem)
  shown = [0, 1, 3].filter(rank => rank < starts.size).map(rank => starts[rank])
  expect blades.size == 2 + shown.size
  expect spans(blades[0], -rim, -stem) and spans(blades[1], stem, rim)
  expect every i, start in shown { spans(blades[2 + i], start, rim) }

  // Each hangs from the flesh, and a short one is shallower than the long one behind it.
  form = Form(design, Age.mature.spread)
  for i, shape in blades {
    expect shape[..shape.size / 2].all(at => at.y.is_near(-form.roof(at.x.abs()), 0.05))
    halfway = shape[shape.size / 4]
    expect lowest_at(shape, halfway.x) > halfway.y
    expect if i >= 2 {
      lowest_at(shape, halfway.x) < lowest_at(blades[1], halfway.x)
    }
  }

  shown.size
}

test "any design's section shows its own gills, each as long as it grew" (seed: u32) {
  set_time_limit(2m)
  _ = expect_true_section(seeded(seed))
}

test "with the dials at their ends, a section shows from one short gill to three" {
  expect gill_extremes().map(design => expect_true_section(design)) == [3, 3, 1, 3, 3, 3, 1, 2]
}

test "a small cap on a stout stem may have no short gill behind the knife" {
  expect expect_true_section(coded("850_plum_rust_no_no_50_45_20_35_115_30_55_25_80_20_45")) == 0
}
