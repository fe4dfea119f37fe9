// Draws the mature mushroom cut down its middle. The knife passes beside a long gill on the left,
// and on the right it leaves the short gills standing in front of the next long one.
import random
import ../design { Design }
import ../form { Form }
import ../gills { Gill }
import ../plane { Outline, Point, ease, mix, point, sweep }
import ../specimen { Age, Specimen }
import ../veil { Patch }
import ./marks { Marks, blend, cream, ink, inked, ribbon, thinned, umber }
import ./tints

// Below `bottom`, the stem has been trimmed off.
data Cut { form: Form, origin: Point, scale: F64, bottom: F64 }

fn Cut.at(self, x: F64, height: F64) -> Point { @origin + point(x, -height) * @scale }

fn Cut.stem_radius(self, height: F64) -> F64 { @form.stem_radius_at(@form.rim_height() + height) }

pub fn draw(specimen: Specimen, middle: Point, scale: F64) -> Marks {
  cut = centered(Form(specimen.design, Age.mature.spread), middle, scale)
  gills = specimen.at(:mature).gills
  var marks = blade(cut, gills[0], -1.0) + blade(cut, gills[0], 1.0)
  for gill in first_short_gills(cut.form, gills) { marks += blade(cut, gill, 1.0) }
  if specimen.design.has_ring { marks += ring(cut, -1.0) + ring(cut, 1.0) }
  for patch in specimen.veil { marks += sliced(cut, patch.torn(cut.form.veil_stretch())) }
  marks + flesh(cut)
}

// Its width and height, in millimeters.
pub fn extent(design: Design) -> Point {
  form = Form(design, Age.mature.spread)
  (top, bottom) = top_and_bottom(form)
  point(2.0 * form.radius, top - bottom)
}

// How high the skin rises above the rim, and how far its middle lies below that. Each is a share of
// the section's width.
pub data Profile { height: F64, hollow: F64 }

pub fn profile(design: Design) -> Profile {
  form = Form(design, Age.mature.spread)
  heights = skin_distances(form).map(distance => form.top(distance) / (2.0 * form.radius))
  height = heights.max() else panic("the skin has no points")
  Profile { height, hollow: height - heights[0] }
}

fn top_and_bottom(form: Form) -> (F64, F64) {
  top = sweep(20, t => form.top(t * form.radius)).max() else 0.0
  (top, max(form.neck() - 0.85 * form.radius, -0.8 * form.rim_height()))
}

fn centered(form: Form, middle: Point, scale: F64) -> Cut {
  (top, bottom) = top_and_bottom(form)
  Cut { form, origin: middle + point(0.0, (top + bottom) / 2.0 * scale), scale, bottom }
}

// Up to three of the gills between the first two long ones, with the longest first.
fn first_short_gills(form: Form, gills: [Gill]) -> List<Gill> {
  rest = gills[1..]
  count = rest.find_where(gill => form.inner_end(gill) <= form.stem_radius) else rest.size
  by_length = rest[..count].sorted_by(gill => gill.start)
  [0, 1, 3].filter_map(rank => by_length.get(rank))
}

// `side` is -1.0 for the left, and 1.0 for the right.
fn blade(cut: Cut, gill: Gill, side: F64) -> Marks {
  form = cut.form
  inner = form.inner_end(gill)
  distances = sweep(60, t => mix(inner, form.radius, ease(0.0, 1.0, t)))
  roof = distances.map(distance => cut.at(side * distance, form.roof(distance)))
  edge = distances.map(distance => cut.at(side * distance, form.gill_edge(inner, distance)))
  hatching: List<Outline> = List.filled_by(roof.size, i => [roof[i], roof[i].mix(edge[i], 0.45)])
  color = blend(tints.gills(form), cream, 0.8 * (inner - form.stem_radius) / form.radius)
  inked(roof + edge.reversed(), :flat(color), width: 0.9)
    + [:stroke(hatching, thinned(ink, 0.3), 0.5)]
}

fn ring(cut: Cut, side: F64) -> Marks {
  size = cut.form.ring_size()
  top = cut.form.neck() - 0.7 * size
  spine = sweep(
    12,
    t => (
      cut.at(side * (cut.stem_radius(top) + 0.6 * size * t.pow(0.7)), top - size * t * t),
      mix(5.0, 2.0, t),
    ),
  )
  inked(ribbon(spine), :flat(cream), width: 0.9)
}

// A patch shows as a bump on the skin, if the knife passes through it or just in front of it.
fn sliced(cut: Cut, patch: Patch) -> Marks {
  met = patch.outline.filter(at => -0.1 < at.y < 0.02).map(at => at.x)
  (some(from), some(to)) = (met.min(), met.max()) else return []
  bump = sweep(12, t => {
    along = mix(from, to, t)
    distance = cut.form.distance_at(along.abs())
    (cut.at(distance.copysign(along), cut.form.top(distance)), 13.0 * (t * (1.0 - t)).pow(0.3))
  })

  inked(ribbon(bump), :flat(cream), width: 0.9)
}

fn flesh(cut: Cut) -> Marks {
  outline = half_outline(cut, 1.0) + half_outline(cut, -1.0).reversed()
  skin: List<Outline> = [skin_line(cut, -1.0).reversed() + skin_line(cut, 1.0)]
  color = tints.skin(cut.form)
  var grain: Marks = [:stroke(fibers(cut), thinned(umber, 0.3), 0.5)]
  for width in [34.0, 26.0, 18.0, 12.0] { grain.push(:stroke(skin, thinned(color, 0.09), width)) }
  grain.push(:stroke(skin, color, 6.0))
  inked(outline, :flat(cream), detail: grain)
}

// Where the skin's line has its points, from the middle out to the rim.
fn skin_distances(form: Form) -> List<F64> { sweep(40, t => form.distance_at(t)) }

fn skin_line(cut: Cut, side: F64) -> Outline {
  skin_distances(cut.form).map(distance => cut.at(side * distance, cut.form.top(distance)))
}

// From the crown out to the rim, back under the cap, and down the stem.
fn half_outline(cut: Cut, side: F64) -> Outline {
  form = cut.form
  distances = sweep(40, t => mix(form.radius, form.stem_radius, t * t))
  heights = sweep(20, t => mix(form.roof(form.stem_radius), cut.bottom, t))
  skin_line(cut, side)
    + distances.map(distance => cut.at(side * distance, form.roof(distance)))
    + heights.map(height => cut.at(side * cut.stem_radius(height), height))
}

// Threads of flesh, which run up the stem and out through the cap.
fn fibers(cut: Cut) -> List<Outline> {
  form = cut.form
  var dice = random.new(form.design.number)
  var lines = List<Outline>()
  for _ in 0..60 {
    (across, from) = (dice.float() * 2.0 - 1.0, dice.float() * 0.7)
    stretch = sweep(8, t => from + 0.3 * t)
    heights = stretch.map(t => mix(cut.bottom, form.roof(form.stem_radius), t))
    lines.push(heights.map(height => cut.at(across * cut.stem_radius(height), height)))
    distances = stretch.map(t => mix(across.abs() * form.stem_radius, form.radius, t))
    lines.push(
      distances.map(
        distance => cut.at(
          distance.copysign(across),
          mix(form.top(distance), form.roof(distance), across.abs()),
        )
      )
    )
  }

  lines
}
