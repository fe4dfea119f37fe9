// Draws one standing mushroom, from the back to the front.
import ../form { Form }
import ../gills { Gill }
import ../plane { Point }
import ./blades
import ./cap
import ./marks { Marks }
import ./pose { Pose }
import ./stem

pub fn draw(pose: Pose, gills: [Gill]) -> Marks {
  (behind, in_front) = blades.draw(pose, gills)
  under = blades.backdrop(pose) + behind + stem.draw(pose) + in_front
  var marks: Marks = [:inside([pose.below_cap()], under)]
  marks + cap.draw(pose, gills)
}

// How far a mushroom extends from its foot, in millimeters.
pub data Reach { left: F64, right: F64, up: F64 }

pub fn reach(form: Form) -> Reach {
  foot = 1.3 * form.stem_radius_at(form.stem_radius)
  var found = Reach { left: foot, right: foot, up: 0.0 }
  for at in Pose(form, Point.zero(), 1.0).skyline() {
    found = Reach {
      left: max(found.left, -at.x),
      right: max(found.right, at.x),
      up: max(found.up, -at.y),
    }
  }

  found
}
