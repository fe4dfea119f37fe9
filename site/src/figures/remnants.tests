// Holds the drawn patches against the slow model in sight.tests. Lengths are the sheet's, on a cap
// that's as large as the page ever draws one.
import ../design { Design, PlateNumber }
import ../form { Form }
import ../looking { encloses }
import ../samples { coded, seeded_moment }
import ../specimen { Age, Spread, grow }
import ./ground { Tuft }
import ./portrait
import ./sight { Glimpse, drawn_at, hidden_by, walk, walk_through }

const cap_radius = 310.0

// A patch is drawn this far from its place, to show its thickness.
const thickness = 1.6

// An edge may be off by that, and by a little more since curves are drawn in short steps.
const leeway = 4.0

// `torn` has the patches on the veil's map. `shapes` and `lines` are what's drawn for them.
// `distances` is searched to get from the skin back to the map.
data Study {
  pose: Pose,
  torn: List<Outline>,
  shapes: List<Outline>,
  lines: List<Outline>,
  distances: List<F64>,
}

fn Study.new(design: Design, spread: Spread) -> Study {
  form = Form(design, spread)
  pose = Pose(form, Point.zero(), cap_radius / form.radius)
  veil = grow(design).veil
  tuft = Tuft { foot: pose.foot, reach: 1.0, seed: 0 }
  for mark in reverse portrait.draw(pose, [], veil, tuft, :wash) {
    :inside(_, marks) = mark else continue
    [:fill(shapes, _), :stroke(lines, _, _)] = marks[marks.size - 2..] else break
    torn = veil.map(patch => patch.torn(form.veil_stretch()).outline)
    return Study { pose, torn, shapes, lines, distances: sweep(4000, t => form.distance_at(t)) }
  }

  panic("the patches are the last thing drawn on a cap")
}

fn Study.spot_of(self, on_map: Point) -> Point {
  on_map.normalize_or_zero() * @pose.form.distance_at(on_map.length())
}

fn Study.patch_over(self, glimpse: Glimpse) -> Int? {
  steps = @distances.partition_point(distance => distance < glimpse.spot.length())
  on_map = glimpse.spot.normalize_or_zero() * (F64(steps) / F64(@distances.size - 1))
  @torn.find_where(patch => encloses(patch, on_map))
}

// Whether one patch is seen to give way to another near here, or to bare skin.
fn Study.is_near_change(self, at: Point) -> Bool {
  x = walk_through(@pose, at)
  var seen = Set<Int?>()
  for aside in sweep(32, t => mix(-leeway, leeway, t)).sorted_by(aside => aside.abs()) {
    for glimpse in walk(@pose, x + aside / @pose.scale) {
      if (glimpse.at - at).length() <= leeway { seen.add(@patch_over(glimpse)) }
    }

    if seen.size > 1 { return true }
  }

  false
}

// Whether a patch's edge passes near here, and is in sight or would be with the patch's thickness.
fn Study.is_near_edge(self, at: Point) -> Bool {
  for patch in @torn {
    for (from, to) in strokes_of(patch + patch[..1]) {
      if (drawn_at(@pose, @spot_of(from)) - at).length() > cap_radius / 5.0 { continue }

      for spot in sweep(12, t => @spot_of(from.mix(to, t))) {
        if (drawn_at(@pose, spot) - at).length() <= leeway and hidden_by(@pose, spot) <= thickness {
          return true
        }
      }
    }
  }

  false
}

fn Study.is_painted(self, at: Point) -> Bool { @shapes.any(shape => encloses(shape, at)) }

type Stroke = (Point, Point)

fn strokes_of(line: Outline) -> List<Stroke> {
  List.filled_by(line.size - 1, i => (line[i], line[i + 1]))
}

fn passes_within(strokes: [Stroke], reach: F64, at: Point) -> Bool {
  strokes.any(((from, to)) => {
    share = ((at - from).dot(to - from) / max((to - from).length_squared(), 1e-9)).clamp(0.0, 1.0)
    (from.mix(to, share) - at).length() <= reach
  })
}

// Whether a point is inside the line of ink round the cap, which is 1.2 wide.
fn Study.is_on_cap(self, at: Point) -> Bool {
  outline = @pose.skyline() + @pose.near_rim()
  encloses(outline, at) and not passes_within(strokes_of(outline), 0.6, at)
}

// Where skin is left bare though it's under a patch, or is painted over though it isn't.
fn Study.wrong_paint(self) -> List<Point> {
  sweep(22, t => @pose.form.radius * mix(0.1, 3.04, t).cos())
    .flat_map(x => walk(@pose, x).filter(glimpse => glimpse.step % 12 == 6))
    .filter(glimpse => @is_painted(glimpse.at) == (@patch_over(glimpse) is none))
    .map(glimpse => glimpse.at)
    .filter(at => @is_on_cap(at) and not @is_near_edge(at) and not @is_near_change(at))
}

// Where a line is drawn with no edge in sight. This tries the longest strokes, and some others.
fn Study.stray_lines(self) -> List<Point> {
  strokes = @lines.flat_map(strokes_of).sorted_by(((from, to)) => -(to - from).length())
  var strays = List<Point>()
  for rank, (from, to) in strokes {
    at = from.mix(to, 0.5)
    if (rank < 10 or rank % 20 == 0) and @is_on_cap(at) and not @is_near_edge(at) {
      strays.push(at)
    }
  }

  strays
}

// Where a walk over the middle of the cap crosses an edge that has no line. An edge needs none
// where it's within a line's width of going out of sight.
fn Study.missing_lines(self) -> List<Point> {
  strokes = @lines.flat_map(strokes_of)
  glimpses = walk(@pose, 0.0)
  over = glimpses.map(glimpse => @patch_over(glimpse))
  var crossings = List<Point>(), crests = List<Point>()
  for i in 1..glimpses.size {
    if over[i] != over[i - 1] { crossings.push(glimpses[i - 1].at) }
    if glimpses[i].step > glimpses[i - 1].step + 1 { crests.push(glimpses[i - 1].at) }
  }

  crossings
    .filter(at => crests.all(crest => (crest - at).length() > 0.6))
    .filter(at => @is_on_cap(at) and not passes_within(strokes, leeway, at))
}

fn expect_true_patches(design: Design, spread: Spread) {
  study = Study(design, spread)
  expect study.wrong_paint() == []
  expect study.stray_lines() == []
  expect study.missing_lines() == []
}

test "patches are painted just where they're in sight, and lined just at their tears" (
  seed: u32,
  number: PlateNumber,
) {
  set_time_limit(5m)
  (design, spread) = seeded_moment(seed, number)
  expect_true_patches(design, spread)
}

test "large patches go round a dome, over a peak and down into a hollow" {
  set_time_limit(5m)
  code = each(
    samples.largest_patches,
    samples.leaning,
    samples.stout_funnel,
    "9_scarlet_green_veil_ring_60_0_100_100_90_28_100_-60_80_10_70",
  )
  expect_true_patches(coded(code), each(170, 220, 330, 450, 600, 720, 860, 1000))
}

test "a patch that goes down into a hollow leaves no thread along the brink" {
  set_time_limit(2m)
  expect_true_patches(coded("999_plum_rust_veil_ring_62_27_-100_73_175_6_-26_45_20_92_100"), 705)
  expect_true_patches(coded("408_plum_rust_veil_ring_119_0_-88_0_50_30_-44_-50_20_53_100"), 692)
}

test "every button is veiled from the seam at its rim to its outline" (
  seed: u32,
  number: PlateNumber,
) {
  set_time_limit(5m)
  button = Study(seeded_moment(seed, number).0, Age.button.spread)
  (rim, skyline) = (button.pose.near_rim(), button.pose.skyline())
  over_seam = rim[rim.size / 2] - point(0.0, 5.0)
  for edge in skyline[2..skyline.size - 2] {
    expect sweep(8, t => edge.mix(over_seam, 0.0002 + t.powi(3))).all(at => button.is_painted(at))
  }
}
