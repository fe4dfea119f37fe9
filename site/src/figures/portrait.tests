import ../design { Design }
import ../looking { encloses }
import ../plane { mix, sweep }
import ../samples { coded }
import ../specimen { Spread }
import ./marks { Mark, Paint }

fn posed(design: Design, spread: Spread) -> Pose {
  form = Form(design, spread)
  Pose(form, Point.zero(), 300.0 / form.radius)
}

fn plainly(pose: Pose, gills: [Gill]) -> Marks {
  draw(pose, gills, [], Tuft { foot: pose.foot, reach: 1.0, seed: 0 }, :wash)
}

// The last paint that's put on at this point.
fn paint_at(marks: [Mark], at: Point) -> Paint? {
  for mark in reverse marks {
    match mark {
      :fill(shapes, paint) if shapes.any(shape => encloses(shape, at)) => return paint
      :inside(outline, inner) if encloses(outline, at) => if paint_at(inner, at) is some(paint) {
        return paint
      }
      else => {}
    }
  }

  none
}

// Where the paper shows between the gills, on the way from the stem up to the front of the rim.
fn holes(pose: Pose) -> List<Point> {
  form = pose.form
  marks = plainly(pose, [])
  sweep(8, t => mix(0.4, pi - 0.4, t))
    .flat_map(angle => {
      neck = pose.on_stem(0.98 * form.bare_stem(), angle)
      rim = pose.in_cap(form.radius, (angle.cos() * form.stem_radius / form.radius).acos(), 0.0)
      sweep(60, t => neck.mix(rim, 0.95 * t))
    })
    .filter(at => paint_at(marks, at) is none)
}

test "a stout funnel's cap is joined to its stem" {
  expect holes(posed(coded(samples.stout_funnel), 720)) == []
}
