// Draws a pale fern, which arches over the youngest mushrooms where the plate would be bare.
import colors { rgb }
import math { pi }
import ../plane { Outline, Point, ease, mix, point, polar, sweep }
import ./marks { Marks, blend, paper, ribbon }

const green = rgb(92, 112, 56)

// `arch` is how far the tip is to the right of the root, as a share of the `height`.
pub fn draw(root: Point, height: F64, arch: F64) -> Marks {
  stalk = sweep(30, t => root + point(arch * t.pow(2.2), 0.75 * t.powi(3) - 1.7 * t) * height)
  var leaves = List<Outline>(), veins: List<Outline> = [stalk]
  for i in 7..30 {
    t = F64(i) / 30.0
    heading = (stalk[i + 1] - stalk[i]).normalize_or_zero()
    length = height * 0.26 * (1.06 - t) * mix(0.55, 1.0, ease(0.2, 0.45, t))
    for side in [-1.0, 1.0] {
      vein = sweep(36, s => stalk[i] + polar(length * s, side * (1.35 - 0.3 * s)).rotate(heading))
      leaves.push(lobed(vein, 0.6 * (stalk[i + 1] - stalk[i]).length()))
      veins.push(vein)
    }
  }

  [
    :fill(leaves, :flat(blend(paper, green, 0.3))),
    :stroke(leaves + veins, blend(paper, green, 0.7), 0.6),
    :stroke([stalk], blend(paper, green, 0.7), 1.6),
  ]
}

fn lobed(vein: [Point], width: F64) -> Outline {
  ribbon(List.filled_by(vein.size, i => {
    t = F64(i) / F64(vein.size - 1)
    (vein[i], width * (1.0 - t * t) * (0.55 + 0.8 * (7.0 * pi * t).sin().abs()))
  }))
}
