// The veil covers the button's cap, and can't stretch, so it tears as the cap grows under it. This
// works on a map of the cap, which is a disc with the crown at its middle and the rim 1.0 away.
import random
import extra/perlin { Noise }
import ./design { Design }
import ./plane { Outline, Point, circle, mix, nearer_part, point, polar }

const golden_angle = 2.399963

pub data Patch { anchor: Point, outline: Outline }

// The whole veil, cut along the lines where it will tear. Each part holds on at the nearest anchor.
pub fn patches(design: Design) -> List<Patch> {
  if not design.has_veil { return [] }

  count = (mix(11.0, 3.3, design.share(:patch_size)).powi(2)).to_int_clamped(1, 200)
  anchors = scatter(count, design.number)
  anchors.map(anchor => {
    var outline = circle(Point.zero(), 1.0, steps: 48)
    for other in anchors.sorted_by(other => (other - anchor).length_squared())[1..] {
      outline = nearer_part(outline, anchor, other)
    }

    Patch { anchor, outline }
  })
}

// The patch on a cap whose skin has grown to `stretch` times the button's. The patch hasn't grown,
// so it takes up less of the map.
pub fn Patch.torn(self, stretch: F64) -> Patch {
  Patch { anchor: @anchor, outline: @outline.map(corner => @anchor.mix(corner, 1.0 / stretch)) }
}

// The patch with a ragged edge. Its neighbors' edges are moved alike, and the rim stays put.
pub fn Patch.frayed(self) -> Patch {
  rips = Noise { grid_spacing: 0.17, octaves: 2 }
  var outline = Outline()
  for i, corner in @outline {
    next = @outline[(i + 1) % @outline.size]
    steps = ((next - corner).length() / 0.03).ceil().to_int_clamped(1, 60)
    for step in 0..steps {
      at = corner.mix(next, F64(step) / F64(steps))
      give = min(0.035, (1.0 - at.length()) / 2.0)
      outline.push(at + point(rips.sample(at.x, at.y), rips.sample(at.x + 9.0, at.y)) * give)
    }
  }

  Patch { anchor: @anchor, outline }
}

// Points that are set like a sunflower's seeds, and then jostled.
fn scatter(count: Size, seed: Int) -> List<Point> {
  var dice = random.new(seed)
  List.filled_by(count, i => {
    place = polar(((F64(i) + 0.3) / F64(count)).sqrt(), F64(i + seed) * golden_angle)
      + polar(0.75 * dice.float() / F64(count).sqrt(), 7.0 * dice.float())
    place / max(1.0, place.length() / 0.96)
  })
}
