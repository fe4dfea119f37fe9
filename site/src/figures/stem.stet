// Draws the stem of a standing mushroom.
import math { pi }
import random { Rng }
import ../plane { Outline, Point, ease, mix, sweep }
import ./marks { Finish, Mark, Marks, blend, fading, ink, inked, ribbon, thinned, umber }
import ./pose { Pose }
import ./tints

pub fn draw(pose: Pose, finish: Finish) -> Marks {
  form = pose.form
  top = form.stem_top()
  outline = strip(pose, top, 0.0, pi)
  shadow = blend(umber, form.design.pigment.color, 0.25)
  sides = sweep(7, t => strip(pose, top, 0.0, mix(0.6, 1.7, t))) + [strip(pose, top, 2.65, pi)]
  ends = fading(shadow, [0.35, 0.08, 0.0, 0.0, 0.0, 0.05, 0.35])
  var detail: Marks = [
    :fill(sides, :flat(thinned(shadow, 0.055))),
    :fill([outline], :linear(pose.foot, pose.axis(form.rim_height()), ends)),
  ]
  if finish == :engraved {
    var dice = random.new(form.design.number)
    detail.push(:fill(fibers(pose, top, edit dice), :flat(thinned(ink, 0.45))))
    detail.push(:stroke(hatching(pose, top, edit dice), thinned(ink, 0.35), 0.5))
  }

  inked(outline, :flat(tints.stem(form)), detail: detail)
}

// The whole length of the stem between two angles.
fn strip(pose: Pose, top: F64, from: F64, to: F64) -> Outline {
  heights = sweep(32, t => top * t.pow(1.6))
  heights.map(height => pose.on_stem(height, from))
    + sweep(10, t => pose.on_stem(top, mix(from, to, t)))
    + heights.reversed().map(height => pose.on_stem(height, to))
    + sweep(10, t => pose.on_stem(0.0, mix(to, from, t)))
}

// Lengthwise strokes, which crowd toward the shaded side.
fn fibers(pose: Pose, top: F64, edit dice: Rng) -> List<Outline> {
  count = (pose.form.stem_radius * pose.scale * 3.0).to_int_clamped(12, 150)
  List.filled_by(count, _ => {
    (angle, from, length) =
      (0.2 + 2.8 * dice.float().pow(1.7), 0.85 * dice.float(), 0.1 + 0.25 * dice.float())
    ribbon(
      sweep(
        8,
        t => (
          pose.on_stem(top * min(from + length * t, 1.0), angle),
          (pi * t).sin() * mix(0.9, 0.35, angle / pi),
        ),
      )
    )
  })
}

// Short strokes that curve round the shaded side.
fn hatching(pose: Pose, top: F64, edit dice: Rng) -> List<Outline> {
  sweep((top * pose.scale / 3.0).to_int_clamped(4, 250), rise => {
    reach = 0.75 + 0.4 * dice.float()
    sweep(3, t => pose.on_stem(top * rise, reach * t))
  })
}
