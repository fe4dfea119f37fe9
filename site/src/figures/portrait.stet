// Draws one standing mushroom, from the back to the front.
import math { pi }
import ../form { Form }
import ../gills { Gill }
import ../plane { Point }
import ../veil { Patch }
import ./blades
import ./cap
import ./ground { Tuft }
import ./marks { Finish, Marks }
import ./pose { Pose }
import ./remnants
import ./stem

pub fn draw(pose: Pose, gills: [Gill], veil: [Patch], tuft: Tuft, finish: Finish) -> Marks {
  (far_gills, near_gills) = blades.draw(pose, gills)
  (far_ring, near_ring) = remnants.ring(pose)
  (far_cup, near_cup) = remnants.cup(pose)
  behind = blades.far_flesh(pose) + far_gills + far_ring + far_cup + blades.near_flesh(pose)
  under = behind + stem.draw(pose, finish) + near_ring + near_gills + near_cup
  underside: Marks = [:inside(pose.below_rim(), under)]
  top = cap.draw(pose, gills, remnants.patches(pose, veil), finish)
  tuft.behind() + underside + top + tuft.in_front(toe(pose))
}

fn toe(pose: Pose) -> Point { pose.on_hoop(0.0, pose.form.stem_radius_at(0.0), pi / 2.0) }

// How far a mushroom extends from its foot, in millimeters. The front of the foot comes `down`.
pub data Reach { left: F64, right: F64, up: F64, down: F64 }

pub fn reach(form: Form) -> Reach {
  foot = 1.3 * form.stem_radius_at(form.stem_radius)
  pose = Pose(form, Point.zero(), 1.0)
  var found = Reach { left: foot, right: foot, up: 0.0, down: toe(pose).y }
  for at in pose.skyline() {
    found = Reach {
      ..found,
      left: max(found.left, -at.x),
      right: max(found.right, at.x),
      up: max(found.up, -at.y),
    }
  }

  found
}
