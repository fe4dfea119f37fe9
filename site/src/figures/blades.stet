// Draws the gills of a standing mushroom, each as a thin blade that hangs from the cap.
import ../gills { Gill }
import ../plane { ease, mix, sweep }
import ./disc { radians }
import ./marks { Marks, Paint, blend, cream, ink, inked, thinned }
import ./pose { Pose }
import ./tints

// The dark that shows between the blades.
pub fn backdrop(pose: Pose) -> Marks {
  inked(pose.rim(), :flat(blend(tints.gills(pose.form), ink, 0.3)))
}

// The blades behind the stem, and those in front of it.
pub fn draw(pose: Pose, gills: [Gill]) -> (Marks, Marks) {
  form = pose.form
  color = tints.gills(form)
  tones = [0.5, 0.28, 0.08, 0.0].map(share => blend(color, ink, share))
  face: Paint = :radial(
    pose.in_cap(0.15 * form.radius, 0.0, 0.1 * form.radius),
    form.radius * pose.scale,
    tones,
  )
  lit_edge = blend(color, cream, 0.65)
  var behind = Marks(), in_front = Marks()
  for gill in gills.sorted_by(gill => radians(gill.angle).sin()) {
    (angle, inner) = (radians(gill.angle), form.inner_end(gill))
    distances = sweep(16, t => mix(inner, form.radius, ease(0.0, 1.0, t)))
    roof = distances.map(distance => pose.in_cap(distance, angle, form.roof(distance)))
    edge = distances.map(distance => pose.in_cap(distance, angle, form.gill_edge(inner, distance)))
    edit marks = if angle.sin() < 0.0 { behind } else { in_front }
    marks.push(:fill([roof + edge.reversed()], face))
    marks.push(:stroke([edge], thinned(ink, 0.6), 2.6))
    marks.push(:stroke([edge], lit_edge, 1.5))
  }

  (behind, in_front)
}
