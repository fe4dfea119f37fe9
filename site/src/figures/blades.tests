import ../design { Design }
import ../form { Form }
import ../plane { Point }
import ../specimen { Age, grow }
import ./chart { gill_lines }
import ./disc { Disc }

test "a gill points the same way under the old cap as on the chart, since both are seen from below" {
  var design = Design()
  design.turn(:lean, 0)
  design.turn(:waves, 0)
  oldest = copy grow(design).at(:elder)
  pose = Pose(Form(design, Age.elder.spread), Point.zero(), 1.0)
  life_size = Disc { middle: Point.zero(), radius: pose.form.radius, girth: oldest.girth }
  charted = gill_lines(chart.draw(design, oldest, life_size), Point.zero())
  expect charted.size == oldest.gills.size
  for i, gill in oldest.gills {
    (behind, in_front) = draw(pose, [gill])
    :stroke([edge], _, _) = (behind + in_front)[1] else panic("a blade's edge follows its face")
    heading = (edge[edge.size - 1] - pose.in_cap(0.0, 0.0, 0.0)).normalize_or_zero()

    // The cap is seen at a slant, which turns a gill by up to a tenth of a turn.
    expect heading.dot(charted[i][1].normalize_or_zero()) > 0.8
    expect charted[i][0].length().is_near(F64(gill.start) / 6283.185, 0.001)
  }
}
