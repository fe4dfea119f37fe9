// Draws the gills of a standing mushroom, each as a thin blade that hangs from the cap.
import math { pi }
import ../gills { Gill }
import ../plane { Outline, ease, mix, sweep }
import ./marks { Marks, Paint, blend, cream, ink, inked, thinned, umber }
import ./pose { Pose, bearing }
import ./tints

// The flesh that shows between the blades at the back.
pub fn far_flesh(pose: Pose) -> Marks { inked(pose.rim(), shadowed(pose)) }

// The flesh at the front, which in a funnel hides the blades at the back. It may bulge lower than
// its own edges, so it's painted in wedges. They overlap, to leave no seams.
pub fn near_flesh(pose: Pose) -> Marks {
  wedges = sweep(8, t => wedge(pose, 0.8 * pi * t, pi * (0.8 * t + 0.2)))
  [:fill(wedges, shadowed(pose))]
}

// The flesh between two angles, from the top of the stem to the rim.
fn wedge(pose: Pose, from: F64, to: F64) -> Outline {
  form = pose.form
  distances = sweep(20, t => mix(form.stem_radius, form.radius, t))
  distances.map(distance => pose.in_cap(distance, from, form.roof(distance)))
    + sweep(18, t => pose.in_cap(form.radius, mix(from, to, t), 0.0))
    + distances.reversed().map(distance => pose.in_cap(distance, to, form.roof(distance)))
    + sweep(2, t => pose.on_stem(form.stem_top(), mix(to, from, t)))
}

fn shadowed(pose: Pose) -> Paint { :flat(blend(tints.gills(pose.form), ink, 0.3)) }

// The blades behind the stem, and those in front of it.
pub fn draw(pose: Pose, gills: [Gill]) -> (Marks, Marks) {
  form = pose.form
  color = tints.gills(form)
  tones = [0.6, 0.34, 0.1, 0.0].map(share => blend(color, blend(umber, ink, 0.6), share))
  darkest = pose.in_cap(0.15 * form.radius, 0.0, form.roof(form.stem_radius) / 2.0)
  face: Paint = :radial(darkest, form.radius * pose.scale, tones)

  // Crowded gills get finer lines, or they'd be all ink.
  thickness = min(1.1 * form.radius * pose.scale / F64(gills.size), 1.6)
  lit_edge = blend(color, cream, 0.65)
  var behind = Marks(), in_front = Marks()
  for gill in gills.sorted_by(gill => bearing(gill).sin()) {
    (angle, inner) = (bearing(gill), form.inner_end(gill))
    distances = sweep(16, t => mix(inner, form.radius, ease(0.0, 1.0, t)))
    roof = distances.map(distance => pose.in_cap(distance, angle, form.roof(distance)))
    edge = distances.map(distance => pose.in_cap(distance, angle, form.gill_edge(inner, distance)))
    edit marks = if angle.sin() < 0.0 { behind } else { in_front }
    marks.push(:fill([roof + edge.reversed()], face))
    marks.push(:stroke([edge], thinned(ink, 0.6), 1.7 * thickness))
    marks.push(:stroke([edge], lit_edge, thickness))
  }

  (behind, in_front)
}
