import ../design { Design }
import ../specimen { grow }

// The width of each shape in the section, from the back to the front.
fn widths(design: Design) -> List<F64> {
  draw(grow(design), Point.zero(), point(400.0, 900.0)).filter_map(mark => {
    :fill(outlines, _) = mark else return none
    xs = outlines[0].map(at => at.x)
    some(try xs.max() - try xs.min())
  })
}

test "the section shows the mature cap's long gills, its short ones and what it wears" {
  var design = Design()
  design.has_veil = false
  design.has_ring = false
  [left, right, longer, shorter, shortest, cap] = widths(design) else panic("expected six shapes")

  // The mature cap is 96.84 mm wide, so a long gill runs 40.42 mm from the 16 mm stem.
  expect cap.is_near(400.0, 0.01) and left.is_near(166.96, 0.01) and right.is_near(left, 0.01)
  expect right > longer > shorter > shortest
  design.has_ring = true
  expect widths(design).size == 8
  design.has_veil = true
  expect widths(design).size > 8
}
