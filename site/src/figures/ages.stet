// Draws the five ages in a row, all at one scale.
import ../design { Design }
import ../form { Form }
import ../plane { Point, point }
import ../specimen { Age, Specimen }
import ./chart
import ./fern
import ./ground { Tuft }
import ./marks { Finish, Marks }
import ./portrait
import ./pose { Pose }
import ./frame { caption, scale_bar }

const left_edge = 90.0
const row_width = 1420.0
const ground_y = 596.0
const headroom = 440.0
const caption_y = 660.0

// Each age has at least this much of the row, beside its own width, so that its caption fits.
const elbow_room = 56.0

pub fn draw(specimen: Specimen, finish: Finish) -> Marks {
  poses = line_up(specimen.design)
  var marks = scale_bar(point(left_edge, 160.0), poses[0].scale)
  beside_button = poses[0].foot.x - poses[0].form.radius * poses[0].scale - 30.0
  marks += fern.draw(point(max(beside_button, 100.0), ground_y), 370.0, 0.85)
  for i, pose in poses {
    age = Age.all[i]
    gills = specimen.at(age).gills
    to_border = min(pose.foot.x, frame.width - pose.foot.x) - 50.0
    tuft = Tuft {
      foot: pose.foot,
      reach: min(72.0 + 11.0 * F64(i), to_border / 1.5),
      seed: 5 * specimen.design.number + i,
    }

    marks += portrait.draw(pose, gills, specimen.veil, tuft, finish)
    marks += caption(point(pose.foot.x, caption_y), "{i + 1}. {age.label}", "{gills.size} gills")
    marks += chart.key(age, point(pose.foot.x - 50.0, caption_y + 19.0))
  }

  marks
}

// Stands the ages side by side, as large as they'll go.
fn line_up(design: Design) -> List<Pose> {
  forms = Age.all.map(age => Form(design, age.spread))
  reaches = forms.map(portrait.reach)
  var breadth = 0.0, tallest = 0.0
  for reach in reaches {
    breadth += reach.left + reach.right
    tallest = max(tallest, reach.up)
  }

  scale = min((row_width - 5.0 * elbow_room) / breadth, headroom / tallest)
  space = (row_width - breadth * scale) / 5.0
  var x = left_edge + space * 0.75, poses = List<Pose>()
  for i, reach in reaches {
    poses.push(Pose(forms[i], point(x + reach.left * scale, ground_y), scale))
    x += (reach.left + reach.right) * scale + space * 0.95
  }

  poses
}
