import ../design { Design, PlateNumber }
import ../looking { encloses }
import ../plane { mix, point, sweep }
import ../samples { coded, seeded_moment }
import ../specimen { Spread, grow }
import ./marks { Mark, Paint }
import ./pose { bearing }

fn posed(design: Design, spread: Spread) -> Pose {
  form = Form(design, spread)
  Pose(form, Point.zero(), 300.0 / form.radius)
}

fn plainly(pose: Pose, gills: [Gill]) -> Marks {
  draw(pose, gills, [], Tuft { foot: pose.foot, reach: 1.0, seed: 0 }, :wash)
}

// The last paint that's put on at this point.
fn paint_at(marks: [Mark], at: Point) -> Paint? {
  for mark in reverse marks {
    match mark {
      :fill(shapes, paint) if shapes.any(shape => encloses(shape, at)) => return paint
      :inside(outline, inner) if encloses(outline, at) => if paint_at(inner, at) is some(paint) {
        return paint
      }
      else => {}
    }
  }

  none
}

// Where the paper shows between the gills, on the way from the stem up to the front of the rim.
fn holes(pose: Pose) -> List<Point> {
  form = pose.form
  marks = plainly(pose, [])
  sweep(8, t => mix(0.4, pi - 0.4, t))
    .flat_map(angle => {
      neck = pose.on_stem(0.98 * form.bare_stem(), angle)
      rim = pose.in_cap(form.radius, (angle.cos() * form.stem_radius / form.radius).acos(), 0.0)
      sweep(60, t => neck.mix(rim, 0.95 * t))
    })
    .filter(at => paint_at(marks, at) is none)
}

test "a stout funnel's cap is joined to its stem" {
  expect holes(posed(coded(samples.stout_funnel), 720)) == []
}

test "any mushroom is solid from its stem to its rim, at any moment" (
  seed: u32,
  number: PlateNumber,
) {
  set_time_limit(5m)
  (design, spread) = seeded_moment(seed, number)
  pose = posed(design, spread)
  expect holes(pose) == []

  // The gills at the back make no difference to how the flesh at the front looks.
  form = pose.form
  far_gills = grow(design).partway(spread).gills.filter(gill => bearing(gill).sin() < 0.0)
  (without, with_gills) = (plainly(pose, []), plainly(pose, far_gills))
  for distance in sweep(5, t => mix(form.stem_radius, form.radius, 0.05 + 0.9 * t)) {
    for at in sweep(4, t => pose.in_cap(distance, mix(0.8, pi - 0.8, t), form.roof(distance))) {
      // The flesh's outline is drawn in straight steps, so this looks just inside it.
      inside = at - point(0.0, 1.0)
      expect paint_at(with_gills, inside) == paint_at(without, inside)
    }
  }
}
