// Draws one moment of a mushroom's growth, standing and from below.
import ../design { Design }
import ../form { Form }
import ../plane { Point, point }
import ../sheet { Ground, Sheet }
import ../specimen { Age, Specimen, Spread, age_reached }
import ./chart
import ./disc { Disc }
import ./ground { Tuft }
import ./marks { Finish, Marks, label }
import ./portrait
import ./pose { Pose }
import ./frame { caption, scale_bar }

const caption_y = 1040.0

// Every place and size in this file is for a wide Classic, whatever sheet the plate is on.
pub fn sheet_for(ground: Ground) -> Sheet { Sheet { paper: :classic, way_up: :wide, ground } }

pub fn draw(specimen: Specimen, spread: Spread, ground: Ground, finish: Finish) -> Marks {
  design = specimen.design
  underside = specimen.partway(spread)
  pose = staged(design, spread)
  tuft = Tuft { foot: pose.foot, reach: 160.0, seed: design.number }
  disc = Disc { middle: point(1170.0, 600.0), radius: 330.0, girth: specimen.at(:elder).girth }
  width = (2.0 * pose.form.radius).to_fixed(0)
  count = underside.gills.size
  contents = scale_bar(point(90.0, 150.0), pose.scale)
    + portrait.draw(pose, underside.gills, specimen.veil, tuft, finish)
    + caption(point(pose.foot.x, caption_y), age_reached(spread).label, "{width} mm across")
    + chart.draw_banded(design, underside, disc)
    + inks(point(disc.middle.x, 200.0))
    + caption(point(disc.middle.x, caption_y), "From below, inked by age", "{count} gills")
  frame.around(contents, design, sheet_for(ground))
}

// Which ink belongs to which age.
fn inks(middle: Point) -> Marks {
  Age.all.flat_map(age => {
    at = middle + point(100.0 * F64(Int(age) - 2), 0.0)
    chart.key(age, at) + [label(age.label, at + point(0.0, 28.0), 20.0, lettering: :italic)]
  })
}

// The foot and the scale are the same at every moment, and leave room for all of them.
fn staged(design: Design, spread: Spread) -> Pose {
  var left = 0.0, right = 0.0, up = 0.0
  for age in Age.all {
    reach = portrait.reach(Form(design, age.spread))
    left = max(left, reach.left)
    right = max(right, reach.right)
    up = max(up, reach.up)
  }

  scale = min(620.0 / (left + right), 760.0 / up)
  Pose(Form(design, spread), point(440.0 + (left - right) * scale / 2.0, 950.0), scale)
}
