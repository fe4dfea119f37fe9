// Draws the spore print.
import colors { rgb }
import random { Rng }
import ../gills { Girth }
import ../plane { Outline, Point, circle, ease, mix, sweep }
import ../specimen { Specimen, stem_girth }
import ../spore_print { Ray, rays }
import ./disc { Disc, radians }
import ./marks { Finish, Marks, Paint, fading, inked, thinned }

// Pale spores wouldn't show on the paper, so they're caught on a dark card.
const dark_card = rgb(40, 36, 38)
const grains = 9000

// A bare line is rounded off this far past its gill's end. So even a gill that has only just
// started leaves a notch in the rim, and the rays can be counted.
fn tip_length(disc: Disc) -> F64 { disc.radius / 75.0 }

pub fn draw(specimen: Specimen, disc: Disc, finish: Finish) -> Marks {
  spores = specimen.design.spores
  var marks = Marks()
  if spores.is_pale {
    marks += inked(circle(disc.middle, disc.radius + 9.0), :flat(dark_card))
  }

  fall = fading(spores.color, [0.0, 0.3, 0.62, 0.74, 0.78, 0.72, 0.62, 0.52])
  marks.push(:fill(ray_outlines(specimen, disc), :radial(disc.middle, disc.radius, fall)))
  if finish == :engraved {
    marks.push(:dots(scatter(specimen, disc), thinned(spores.color, 0.55), 0.0028 * disc.radius))
  }

  marks
}

fn ray_outlines(specimen: Specimen, disc: Disc) -> List<Outline> {
  claim result.size == specimen.at(:elder).gaps().size

  hole = disc.radius_of(stem_girth(specimen.design))
  rays(specimen).map(ray => {
    left = bends(disc, hole, ray.from_start).map(radius => across(ray, disc, radius, 0.0))
    right = bends(disc, hole, ray.to_start).map(radius => across(ray, disc, radius, 1.0))
    left + right.reversed()
  })
}

// The radii at which a ray's side bends. It's straight, but for the tip of its gill's bare line.
fn bends(disc: Disc, hole: F64, start: Girth) -> List<F64> {
  tip = sweep(4, t => disc.radius_of(start) - tip_length(disc) * (1.0 - t))
  [hole] + tip.filter(radius => hole < radius < disc.radius) + [disc.radius]
}

// A point that's some share of the way across a ray.
fn across(ray: Ray, disc: Disc, radius: F64, share: F64) -> Point {
  (from, to) = (radians(ray.gap.from), radians(ray.gap.to))
  bare = (to - from) * 0.2
  left = from + bare * ease(-tip_length(disc), 0.0, radius - disc.radius_of(ray.from_start)).sqrt()
  right = to - bare * ease(-tip_length(disc), 0.0, radius - disc.radius_of(ray.to_start)).sqrt()

  // The cap lay face down, so its print is its mirror image.
  disc.at(radius, -mix(left, right, share))
}

// Loose grains. Most lie in their own ray, and a few have drifted.
fn scatter(specimen: Specimen, disc: Disc) -> List<Point> {
  all = rays(specimen)
  hole = disc.radius_of(stem_girth(specimen.design))
  var dice = random.new(specimen.design.number)
  List.filled_by(grains, i => {
    radius = if dice.chance(0.1) {
      disc.radius + 7.0 * (dice.float() - dice.float())
    } else {
      mix(hole, disc.radius, dice.float().pow(0.7))
    }

    across(all[i % all.size], disc, radius, dice.float())
  })
}
