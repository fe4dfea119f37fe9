// Draws the five ages, each in its tuft, and the fern behind them.
import ../design { Design }
import ../form { Form }
import ../plane { point }
import ../specimen { Age, Specimen }
import ./chart
import ./fern
import ./frame { caption }
import ./ground { Tuft }
import ./layout { Layout }
import ./marks { Finish, Marks }
import ./portrait
import ./pose { Pose }

// A taller one would crowd the young caps.
const tallest_fern = 420.0

pub fn draw(specimen: Specimen, layout: Layout, finish: Finish) -> List<Marks> {
  Age.all.map(age => {
    pose = posed(specimen.design, layout, age)
    portrait.draw(
      pose,
      specimen.at(age).gills,
      specimen.veil,
      tuft(specimen.design, layout, age),
      finish,
    )
  })
}

fn posed(design: Design, layout: Layout, age: Age) -> Pose {
  place = layout.ages[Int(age)]
  Pose(Form(design, age.spread), place.at, place.scale)
}

// Grass droops half as far again as a tuft's reach. It stops short of the border and the next foot.
fn tuft(design: Design, layout: Layout, age: Age) -> Tuft {
  foot = layout.ages[Int(age)].at
  var room = min(foot.x - layout.field.left, layout.field.right - foot.x) + 40.0
  for other in layout.ages {
    if other.at.y == foot.y and other.at != foot {
      room = min(room, (other.at - foot).length() - button_radius(design, layout))
    }
  }

  Tuft {
    foot,
    reach: min(72.0 + 11.0 * F64(Int(age)), room / 1.5),
    seed: 5 * design.number + Int(age),
  }
}

fn button_radius(design: Design, layout: Layout) -> F64 {
  Form(design, Age.button.spread).radius * layout.ages[0].scale
}

pub fn backdrop(design: Design, layout: Layout) -> Marks {
  foot = layout.ages[0].at
  x = max(foot.x - button_radius(design, layout) - 30.0, layout.field.left + 10.0)

  // Its leaves rise a little over its height, and have to stay under the scale bar.
  fern.draw(point(x, foot.y), min((layout.headroom - 50.0) * 370.0 / 390.0, tallest_fern), 0.85)
}

pub fn captions(specimen: Specimen, layout: Layout) -> Marks {
  Age.all.flat_map(age => {
    at = layout.ages[Int(age)].caption_at()
    caption(at, "{Int(age) + 1}. {age.label}", "{specimen.at(age).gills.size} gills")
      + chart.key(age, at + point(-50.0, frame.detail_drop - 6.0))
  })
}
