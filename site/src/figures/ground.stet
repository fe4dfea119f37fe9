// Draws the tuft of woodland floor that a mushroom stands in.
import colors { rgb }
import math { pi, tau }
import random { Rng }
import ../plane { Outline, Point, mix, point, polar, sweep }
import ./marks { Marks, blend, ink, inked, ribbon, thinned, umber }

const moss_green = rgb(104, 122, 58)
const straw = rgb(186, 170, 92)
const russet = rgb(176, 112, 54)

// `reach` is how far the tuft spreads on each side of the foot.
pub data Tuft { foot: Point, reach: F64, seed: Int }

pub fn Tuft.behind(self) -> Marks {
  var dice = random.stream(@seed, 0)
  blots = List.filled_by(16, _ => blot(@spot(edit dice), @reach * mix(0.2, 0.5, dice.float())))
  var marks: Marks = [
    :fill(blots, :flat(thinned(umber, 0.09))),
    :dots(List.filled_by(260, _ => @spot(edit dice)), thinned(ink, 0.5), 0.6),
  ]
  for _ in 0..9 {
    marks += grass(@spot(edit dice) - point(0.0, 4.0), @reach, edit dice)
  }

  marks + moss(List.filled_by(50, _ => @spot(edit dice)), edit dice)
}

// `toe` is the nearest point of the stem's foot.
pub fn Tuft.in_front(self, toe: Point) -> Marks {
  var dice = random.stream(@seed, 1)
  near = toe - @foot + point(0.0, 4.0)
  roots = List.filled_by(60, _ => @foot.mix(@spot(edit dice), 0.7) + near)
  side = if dice.chance(0.5) { 1.0 } else { -1.0 }
  stalk = @foot + near + point(side * 0.35 * @reach, 3.0)
  moss(roots, edit dice)
    + leaf(stalk, point(side * 0.6, 0.2 * dice.float() - 0.15) * @reach, edit dice)
}

fn Tuft.spot(self, edit dice: Rng) -> Point {
  @foot + polar(@reach * dice.float().pow(0.7), tau * dice.float()) * point(0.9, 0.13)
}

fn blot(middle: Point, size: F64) -> Outline {
  sweep(24, t => middle + polar(size, t * tau) * point(1.0, 0.17))
}

fn grass(root: Point, reach: F64, edit dice: Rng) -> Marks {
  (length, droop) = (reach * mix(0.3, 0.85, dice.float()), 1.4 * dice.float() - 0.7)
  spine = sweep(
    10,
    t => (
      root + point(droop * t * t, droop.abs() * 0.5 * t.powi(3) - t) * length,
      3.0 * (1.0 - t * t),
    ),
  )
  inked(ribbon(spine), :flat(blend(moss_green, straw, dice.float())), width: 0.4)
}

// Each sprig is a little fan of leaves.
fn moss(roots: [Point], edit dice: Rng) -> Marks {
  var marks = Marks()
  for root in roots.sorted_by(root => root.y) {
    size = mix(5.0, 11.0, dice.float())
    fan: List<Outline> =
      sweep(4, t => [root, root + polar(size * mix(0.6, 1.0, dice.float()), -mix(0.6, 2.5, t))])
    marks.push(:stroke(fan, blend(blend(moss_green, ink, 0.4), straw, 0.75 * dice.float()), 1.1))
  }

  marks
}

// A fallen oak leaf, which lies from its stalk along `length`.
fn leaf(stalk: Point, length: Point, edit dice: Rng) -> Marks {
  spine = sweep(
    48,
    t => (
      stalk + length * t - point(0.0, 3.0 * (pi * t).sin()),
      length.length() * 0.2 * (pi * t.pow(1.3)).sin().abs().pow(0.7)
        * (0.7 + 0.7 * (5.0 * pi * t).sin().abs()),
    ),
  )
  rib: Outline = [stalk - length * 0.12] + spine.map(it => it.0)
  inked(ribbon(spine), :flat(blend(russet, straw, 0.7 * dice.float())), width: 0.6)
    + [:stroke([rib], ink, 0.6)]
}
