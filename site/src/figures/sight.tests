// A slow model of what can be seen of a cap, which walks along each line of sight. A spot is a
// point of the skin as it's seen from straight above, with y toward the front.
import math { pi }
import ../plane { sweep }

pub fn drawn_at(pose: Pose, spot: Point) -> Point {
  pose.on_skin(spot.length(), spot.y.atan2(spot.x))
}

// A spot that's in sight, and which step of its walk it is.
pub data Glimpse { step: Int, spot: Point, at: Point }

// Walks over the skin from the front rim to the back, `x` millimeters to the right of the axis. A
// step is in sight if it's drawn higher than all of those before it.
pub fn walk(pose: Pose, x: F64) -> List<Glimpse> {
  depth = max(pose.form.radius.powi(2) - x * x, 0.0).sqrt()
  var glimpses = List<Glimpse>()
  for step, spot in sweep(600, t => point(x, depth * (t * pi).cos())) {
    at = drawn_at(pose, spot)
    if glimpses.last() is some(before) and before.at.y <= at.y { continue }
    glimpses.push(Glimpse { step, spot, at })
  }

  glimpses
}

// The `x` of the walk that passes this point of the sheet.
pub fn walk_through(pose: Pose, at: Point) -> F64 {
  middle = pose.in_cap(0.0, 0.0, 0.0)
  (at - middle).cross(middle - pose.in_cap(0.0, 0.0, 1.0)) / pose.scale.powi(2)
}

// How far a spot is drawn below the highest of the skin in front of it.
pub fn hidden_by(pose: Pose, spot: Point) -> F64 {
  brink = walk(pose, spot.x).last_where(glimpse => glimpse.spot.y > spot.y) else return 0.0
  drawn_at(pose, spot).y - brink.at.y
}
