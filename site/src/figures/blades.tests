import math { tau }
import ../design { Design }
import ../form { Form }
import ../plane { Outline, Point }
import ../specimen { Age, grow }
import ./chart { gill_lines }
import ./disc { Disc }
import ./marks { Mark }

// The blades of each standing mushroom in a picture.
pub fn blades_in(picture: [Mark]) -> List<List<Outline>> {
  picture.filter_map(mark => {
    :inside(_, marks) = mark else return none
    if not marks.any(inner => inner is :inside(_, _)) { return none }  // It has no stem in it.

    // Under a cap, only the blades are shaded out from the middle.
    var shapes = List<Outline>()
    for inner in marks {
      if inner is :fill(outlines, :radial(_, _, _)) { shapes += outlines }
    }

    some(shapes)
  })
}

// Each gill has one blade, whose top runs out to the rim from the gill's start or from the stem.
pub fn expect_blades(shapes: [Outline], pose: Pose, gills: [Gill]) {
  form = pose.form
  tops = shapes.map(shape => (shape[0], shape[shape.size / 2 - 1]))
  expect tops.size == gills.size
  for gill in gills {
    angle = -tau * F64(gill.angle) / 1e6
    inner = max(F64(gill.start) / 1000.0 / tau, form.stem_radius)
    root = pose.in_cap(inner, angle, form.roof(inner))
    tip = pose.in_cap(form.radius, angle, 0.0)
    expect tops.any(((from, to)) => (to - tip).length() < 0.01 and (from - root).length() < 0.01)
  }
}

test "a gill points the same way under the old cap as on the chart, since both are seen from below" {
  var design = Design()
  design.turn(:lean, 0)
  design.turn(:waves, 0)
  oldest = copy grow(design).at(:elder)
  pose = Pose(Form(design, Age.elder.spread), Point.zero(), 1.0)
  life_size = Disc { middle: Point.zero(), radius: pose.form.radius, girth: oldest.girth }
  charted = gill_lines(chart.draw(design, oldest, life_size), Point.zero())
  expect charted.size == oldest.gills.size
  for i, gill in oldest.gills {
    (behind, in_front) = draw(pose, [gill])
    :stroke([edge], _, _) = (behind + in_front)[1] else panic("a blade's edge follows its face")
    heading = (edge[edge.size - 1] - pose.in_cap(0.0, 0.0, 0.0)).normalize_or_zero()

    // The cap is seen at a slant, which turns a gill by up to a tenth of a turn.
    expect heading.dot(charted[i][1].normalize_or_zero()) > 0.8
  }
}
