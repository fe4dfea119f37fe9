// Draws the gills of a standing mushroom, each as a thin blade that hangs from the cap.
import math { pi }
import ../gills { Gill }
import ../plane { ease, mix, sweep }
import ./marks { Marks, Paint, blend, cream, ink, inked, thinned, umber }
import ./pose { Pose, bearing }
import ./tints

// The flesh that shows between the blades. In a funnel, it comes down below the rim.
pub fn backdrop(pose: Pose) -> Marks {
  form = pose.form
  dark: Paint = :flat(blend(tints.gills(form), ink, 0.3))
  distances = sweep(20, t => mix(form.stem_radius, form.radius, t))
  funnel = distances.map(distance => pose.in_cap(distance, 0.0, form.roof(distance)))
    + distances.reversed().map(distance => pose.in_cap(distance, pi, form.roof(distance)))
  inked(pose.rim(), dark) + [:fill([funnel], dark)]
}

// The blades behind the stem, and those in front of it.
pub fn draw(pose: Pose, gills: [Gill]) -> (Marks, Marks) {
  form = pose.form
  color = tints.gills(form)
  tones = [0.6, 0.34, 0.1, 0.0].map(share => blend(color, blend(umber, ink, 0.6), share))
  darkest = pose.in_cap(0.15 * form.radius, 0.0, form.roof(form.stem_radius) / 2.0)
  face: Paint = :radial(darkest, form.radius * pose.scale, tones)

  // Crowded gills get finer lines, or they'd be all ink.
  thickness = min(1.1 * form.radius * pose.scale / F64(gills.size), 1.6)
  lit_edge = blend(color, cream, 0.65)
  var behind = Marks(), in_front = Marks()
  for gill in gills.sorted_by(gill => bearing(gill).sin()) {
    (angle, inner) = (bearing(gill), form.inner_end(gill))
    distances = sweep(16, t => mix(inner, form.radius, ease(0.0, 1.0, t)))
    roof = distances.map(distance => pose.in_cap(distance, angle, form.roof(distance)))
    edge = distances.map(distance => pose.in_cap(distance, angle, form.gill_edge(inner, distance)))
    edit marks = if angle.sin() < 0.0 { behind } else { in_front }
    marks.push(:fill([roof + edge.reversed()], face))
    marks.push(:stroke([edge], thinned(ink, 0.6), 1.7 * thickness))
    marks.push(:stroke([edge], lit_edge, thickness))
  }

  (behind, in_front)
}
