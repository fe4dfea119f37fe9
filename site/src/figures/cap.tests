import ../design { Design, Pigment, PlateNumber }
import ../form { Form }
import ../plane { polar }
import ../samples { Settings, coded, dialed, seeded_moment }
import ../specimen { Age, Spread, grow }
import ./blades
import ./sight { drawn_at, hidden_by, walk, walk_through }

fn in_color(take design: Design, pigment: Pigment, spread: Spread) -> Marks {
  design.pigment = pigment
  draw(Pose(Form(design, spread), Point.zero(), 1.0), [], [], :engraved)
}

test "every cap is drawn in its color, but for a veiled button, which has none of it" (
  settings: Settings,
  has_veil: Bool,
) {
  set_time_limit(2m)
  var design = dialed(settings)
  design.has_veil = has_veil
  for spread in [Age.button.spread, Age.button.spread + 1] {
    is_colorless = in_color(design, :scarlet, spread) == in_color(design, :indigo, spread)
    expect is_colorless == (has_veil and spread == Age.button.spread)
  }
}

test "each groove meets the rim where its gill does" {
  pose = Pose(Form(Design(), Age.opening.spread), Point.zero(), 1.0)
  gills = copy grow(Design()).at(:opening).gills
  var in_full_view = 0
  for gill in gills.filter(gill => bearing(gill).sin() > 0.2) {
    [[_, _, _, _, end]] = grooves(pose, [gill]) else panic("the front is in full view")
    (behind, in_front) = blades.draw(pose, [gill])
    :stroke([edge], _, _) = (behind + in_front)[1] else panic("a blade's edge follows its face")
    expect (end - edge[edge.size - 1]).length() < 0.01
    in_full_view += 1
  }

  expect in_full_view > gills.size / 3
}

// A line may be off by this much, on a cap that's as large as the page ever draws one.
const leeway = 2.0

fn largest(design: Design, spread: Spread) -> Pose {
  form = Form(design, spread)
  Pose(form, Point.zero(), 310.0 / form.radius)
}

// Whether these points lie where the line from the crown to the rim, at this angle, is in sight.
fn is_in_sight_along(pose: Pose, angle: F64, points: [Point]) -> Bool {
  spots = sweep(600, t => polar(pose.form.distance_at(t), angle))
  points.all(
    at => spots.any(
      spot => (drawn_at(pose, spot) - at).length() <= leeway and hidden_by(pose, spot) <= leeway
    )
  )
}

// The angle of the skin that's seen at this point of the sheet.
fn angle_seen(pose: Pose, at: Point) -> F64 {
  seen = walk(pose, walk_through(pose, at)).min_by(glimpse => (glimpse.at - at).length())
    else panic("the front rim is always in sight")
  seen.spot.y.atan2(seen.spot.x)
}

// Of a sample of the engraved lines, how many don't follow the skin that's seen where they're
// drawn.
fn ghost_lines(pose: Pose) -> Int {
  var dice = random.new(1)
  shapes = engraving(pose, edit dice).filter(shape => not shape.is_empty())
  List.filled_by(shapes.size / 16, i => shapes[16 * i]).count(shape => {
    spine = List.filled_by(shape.size / 2, i => shape[i].mix(shape[shape.size - 1 - i], 0.5))
    not spine.any(at => is_in_sight_along(pose, angle_seen(pose, at), spine))
  })
}

test "the engraving inside a hollow doesn't show through its brink" {
  hollow = coded("27_saffron_rust_no_no_160_30_-100_100_50_16_55_0_40_20_45")
  expect ghost_lines(largest(hollow, 720)) == 0
}

test "any cap's engraved lines and grooves are drawn only where they're in sight" (
  seed: u32,
  number: PlateNumber,
) {
  set_time_limit(5m)
  (design, spread) = seeded_moment(seed, number)
  pose = largest(design, spread)
  expect ghost_lines(pose) == 0
  for some_gills in grow(design).partway(spread).gills.chunks(8) {
    drawn = grooves(pose, some_gills[..1]).flat_map(groove => groove)
    expect is_in_sight_along(pose, bearing(some_gills[0]), drawn)
  }
}

test "any cap's stipple lies on skin that's in sight" (seed: u32, number: PlateNumber) {
  set_time_limit(5m)
  (design, spread) = seeded_moment(seed, number)
  pose = largest(design, spread)
  var dice = random.new(1)
  for dots in stipple(pose, edit dice).chunks(100) {
    seen = walk(pose, walk_through(pose, dots[0]))
    expect seen.any(glimpse => (glimpse.at - dots[0]).length() <= leeway)
  }
}
