// Draws what's left of the veils: patches on the cap, a cup at the foot and a ring on the stem.
import math { pi, tau }
import random
import extra/perlin { Noise }
import ../plane { Outline, Point, area, ease, mix, point, sweep }
import ../veil { Patch }
import ./marks { Marks, Paint, blend, cream, ink, inked, thinned, umber }
import ./pose { Pose }
import ./sight { Sighting }

// A patch that's out of sight has no area but for rounding, which is far less than this.
const least_area = 0.001

// These are to be kept inside the cap's outline.
pub fn patches(pose: Pose, whole: [Patch]) -> Marks {
  form = pose.form
  stretch = form.veil_stretch()
  outlines = whole
    .map(patch => sight.follow(pose, patch.torn(stretch).outline))
    .filter(outline => area(outline.map(corner => corner.at)) > least_area)
  thickness = point(0.25, 0.5) * min(pose.scale, 4.0)
  (lift, shade) = (thickness * -0.7, thickness * 0.6)
  (left, right) = (pose.on_skin(form.radius, pi), pose.on_skin(form.radius, 0.0))
  [
    :fill(outlines.map(outline => shifted(outline, shade)), :flat(thinned(ink, 0.45))),
    :fill(outlines.map(outline => shifted(outline, lift)), membrane(left, right)),
    :stroke(outlines.flat_map(outline => torn_edges(outline, lift)), thinned(ink, 0.6), 0.6),
  ]
}

// A patch shows its thickness only at a torn edge. Where it goes out of sight, it stays on the
// crest.
fn shifted(outline: [Sighting], offset: Point) -> Outline {
  outline.map(corner => if corner.is_hidden { corner.at } else { corner.at + offset })
}

// The stretches of a patch's edge that are in sight, each drawn on to the crest where it's lost.
fn torn_edges(outline: [Sighting], offset: Point) -> List<Outline> {
  points = shifted(outline, offset)
  var edges = List<Outline>()
  for i, corner in outline {
    next = (i + 1) % outline.size
    if corner.is_hidden and outline[next].is_hidden { continue }
    if corner.is_hidden or i == 0 { edges.push([points[i]]) }
    edges[edges.size - 1].push(points[next])
  }

  edges
}

fn membrane(left: Point, right: Point) -> Paint {
  :linear(left, right, [0.14, 0.0, 0.04, 0.16, 0.42].map(share => blend(cream, umber, share)))
}

// The lower half of the veil wraps the button up to its rim, and stays behind as a cup. This gives
// the wall behind the stem, and then the one in front.
pub fn cup(pose: Pose) -> (Marks, Marks) {
  form = pose.form
  if not form.design.has_veil { return ([], []) }

  button = form.button()
  torn = ease(0.0, 0.15, form.maturity)
  radius = button.radius * mix(1.0, 0.8, form.maturity)
  tall = button.rim_height() * mix(1.04, 0.8, form.maturity)
  lobes = Noise { grid_spacing: 0.75, seed: u64(form.design.number), octaves: 3 }
  ribs = sweep(96, t => {
    edge = 1.0 + 0.42 * torn * lobes.sample((t * tau).cos(), (t * tau).sin())
    sweep(10, rise => {
      swell = mix(0.68, 1.0, (rise * 1.9).sin())
      height = tall * edge * rise
      snug = form.stem_radius_at(height) * (1.0 + 0.22 * torn * rise.sqrt())
      pose.on_hoop(height, max(radius * swell, snug), t * tau)
    })
  })

  (inside_wall(ribs[48..]), outside_wall(ribs[..49]))
}

// A skirt that hangs under the cap, once that has opened.
pub fn ring(pose: Pose) -> (Marks, Marks) {
  form = pose.form
  size = form.ring_size()
  if size == 0.0 { return ([], []) }

  top = form.bare_stem() - 0.7 * size
  collar = form.stem_radius_at(top)
  ribs = sweep(96, t => {
    fold = (11.0 * t * tau).sin() + (7.0 * t * tau + F64(form.design.number)).sin()
    flare = size * (0.55 - 0.25 * form.decline() + 0.04 * fold)
    sweep(10, drop => {
      radius = collar + flare * drop.pow(1.25)
      pose.on_hoop(top, radius, t * tau)
        + point(0.0, size * pose.scale * drop * (1.0 + 0.04 * fold))
    }).reversed()
  })

  (inside_wall(ribs[48..]), outside_wall(ribs[..49]))
}

// The outline of a wall that's made of these ribs, side by side.
fn wall(ribs: [Outline]) -> Outline {
  ribs[0]
    + ribs.map(rib => rib[rib.size - 1])
    + ribs[ribs.size - 1].reversed()
    + ribs.reversed().map(rib => rib[0])
}

fn inside_wall(ribs: [Outline]) -> Marks {
  inked(wall(ribs), :flat(blend(cream, umber, 0.45)), width: 0.9)
}

// The ribs run from right to left, so the first ones are in the shade.
fn outside_wall(ribs: [Outline]) -> Marks {
  var dice = random.new(1)
  creases: List<Outline> =
    List.filled_by(ribs.size, i => ribs[i][..dice.between(1, if i < 18 { 11 } else { 7 })])
  inked(wall(ribs), membrane(ribs[ribs.size - 1][5], ribs[0][5]), width: 1.1)
    + [:stroke(creases, thinned(ink, 0.3), 0.55)]
}
