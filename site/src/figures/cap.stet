// Draws the top of a cap, as an engraving with a wash of color over it.
import colors { Color }
import math { tau }
import random { Rng }
import ../gills { Gill }
import ../plane { Outline, Point, circle, ease, mix, point, sweep }
import ./marks { Finish, Mark, Marks, blend, cream, fading, ink, inked, ribbon, thinned }
import ./pose { Pose, bearing }
import ./sight
import ./tints

// The patches lie over the skin, and under the line of ink round it.
pub fn draw(pose: Pose, gills: [Gill], patches: Marks, finish: Finish) -> Marks {
  outline = pose.skyline() + pose.near_rim()

  // Any skin under a whole veil would seep through the pixels along its tears and its outline.
  if pose.form.has_whole_veil() { return inked(outline, :flat(cream), detail: patches) }

  color = tints.skin(pose.form)
  deep = blend(color, ink, 0.7)
  var detail = washes(pose, outline, deep)
  detail.push(:stroke(grooves(pose, gills), thinned(deep, 0.55), 0.8))
  if finish == :engraved {
    var dice = random.new(pose.form.design.number)
    detail.push(:fill(engraving(pose, edit dice), :flat(thinned(deep, 0.6))))
    detail.push(:dots(stipple(pose, edit dice), thinned(deep, 0.45), 0.55))
  }

  inked(outline, :flat(color), detail: detail + patches) + lip(pose, color)
}

// A cap that's tipped back shows the thickness of its edge, which may be all that's seen of its
// color.
fn lip(pose: Pose, color: Color) -> Marks {
  if pose.tilt >= 0.0 { return [] }

  width = -pose.tilt * 0.07 * pose.form.radius * pose.scale
  rim = pose.near_rim()
  edge = List.filled_by(
    rim.size,
    i => rim[i] + point(0.0, width * (tau / 2.0 * F64(i) / F64(rim.size - 1)).sin()),
  )
  [:fill([rim + edge.reversed()], :flat(color)), :stroke([edge], ink, 1.0)]
}

// A darker crown, a paler edge, a light from the upper left and a shadow on the right.
fn washes(pose: Pose, outline: Outline, deep: Color) -> Marks {
  form = pose.form
  size = form.radius * pose.scale
  rim = pose.near_rim()
  crown = pose.on_skin(0.0, 0.0)
  shine = pose.on_skin(mix(0.62, 0.78, ease(0.5, 1.0, form.maturity)) * form.radius, 2.25)
  var marks = Marks()
  marks.push(:fill([outline], :radial(crown, 0.8 * size, fading(deep, [0.45, 0.15, 0.0]))))
  for coat in 1..=5 {
    marks.push(:stroke([rim], thinned(cream, 0.06), 0.06 * F64(coat) * size))
  }

  marks + [
    :fill([outline], :radial(shine, 0.75 * size, fading(cream, [0.55, 0.3, 0.1, 0.0]))),
    :fill([outline], :linear(rim[0], rim[rim.size - 1], fading(deep, [0.4, 0.15, 0.0, 0.0, 0.15]))),
  ]
}

// Lines from the crown to the rim, which swell in the shade and vanish in the light.
fn engraving(pose: Pose, edit dice: Rng) -> List<Outline> {
  form = pose.form
  count = (form.radius * pose.scale * 1.7).to_int_clamped(20, 320)
  var lines = List<Outline>()
  for i in 0..count {
    angle = tau * (F64(i) + 0.5 * dice.float()) / F64(count)
    (from, weight) = (0.05 + 0.4 * dice.float(), 1.6 + 1.2 * dice.float())
    distances = sweep(14, t => form.distance_at(mix(from, 1.0, t)))
    for stretch in sight.stretches(pose, angle, distances) {
      lines.push(ribbon(stretch.map(distance => {
        width = weight * pose.shade(distance, angle) * distance / form.radius
        (pose.on_skin(distance, angle), width)
      })))
    }
  }

  lines
}

fn stipple(pose: Pose, edit dice: Rng) -> List<Point> {
  var points = List<Point>()
  for _ in 0..((pose.form.radius * pose.scale).powi(2) * 0.5).to_int_clamped(0, 4000) {
    (distance, angle) = (pose.form.distance_at(dice.float().sqrt()), tau * dice.float())
    if dice.float() < 0.2 + pose.shade(distance, angle) and sight.is_seen(pose, distance, angle) {
      points.push(pose.on_skin(distance, angle))
    }
  }

  points
}

// The flesh is thin at the rim, so each gill shows through as a groove.
fn grooves(pose: Pose, gills: [Gill]) -> List<Outline> {
  form = pose.form
  gills.flat_map(gill => {
    angle = bearing(gill)
    from = mix(0.8, 0.97, form.inner_end(gill) / form.radius)
    sight.stretches(pose, angle, sweep(4, t => form.distance_at(mix(from, 1.0, t))))
      .map(stretch => stretch.map(distance => pose.on_skin(distance, angle)))
  })
}
