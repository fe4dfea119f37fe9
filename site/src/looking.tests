// Helpers that read the painted canvas, as someone with a hand lens would.
import math { tau }
import test_tabs { BrowserTab, TestColor, TestFile, css, wait }
import ./classic
import ./figures/marks { Mark, Marks }
import ./figures/pose { Pose }
import ./plane { Outline, Point, circle, point, polar, sweep }

pub const white = TestColor { r: 255, g: 255, b: 255, a: 255 }

// How many pixels wide the canvas is painted.
pub fn pixels(tab: BrowserTab) -> Int {
  tab.attribute(css("canvas"), "width")?.to_int() else panic("the canvas has no width")
}

// The colors at these points of the picture, which is taken to be as wide as a Classic.
pub fn colors_at(tab: BrowserTab, points: [Point]) -> List<TestColor> {
  scale = tab.bounding_box(css("canvas")).width / classic.width
  points.map(at => tab.color_at(css("canvas"), at.x * scale, at.y * scale))
}

// The middles of the nearest pixels of a picture that's 4500 wide.
pub fn on_pixels(points: [Point]) -> Outline {
  scale = 4500.0 / classic.width
  points.map(at => point((at.x * scale).floor() + 0.5, (at.y * scale).floor() + 0.5) / scale)
}

// Only an engraved print has grains that have drifted this far past its rim.
pub fn round_the_print() -> Outline {
  on_pixels(circle(classic.print_middle, classic.disc_radius + 1.0, steps: 400))
}

pub fn rust_grains(colors: [TestColor]) -> Int { colors.count(color => color.r > color.b + 50) }

// How many dark stripes a walk round this circle crosses.
pub fn stripes_round(tab: BrowserTab, middle: Point, radius: F64, steps: Size) -> Int {
  walk = List.filled_by(steps, i => middle + polar(radius, tau * F64(i) / F64(steps)))
  lights = colors_at(tab, walk).map(color => min(color.r, min(color.g, color.b)))

  // The very lightest and darkest are left out, since those may be single grains of dust.
  halfway = (lights.sorted()[steps / 7] + lights.sorted()[steps - steps / 7]) / 2
  var stripes = 0
  for i, light in lights {
    if light >= halfway and lights[(i + 1) % steps] < halfway { stripes += 1 }
  }

  stripes
}

// How much redder than green the skin has to be, to count as scarlet.
pub table Shade | least_lead: Int {
  deepest       | 35
  well_lit      | 50
}

// How many of these points show scarlet skin, down to this shade.
pub fn scarlet_at(tab: BrowserTab, points: [Point], shade: Shade = :deepest) -> Int {
  colors_at(tab, points).count(color => color.r > color.g + shade.least_lead)
}

// Points just inside the line of ink round a cap, from one side to the other. They stop short of
// the seam at the rim.
pub fn within_skyline(pose: Pose) -> Outline {
  (middle, skyline) = (pose.in_cap(0.0, 0.0, 0.0), pose.skyline())
  skyline[2..skyline.size - 2].map(at => at + (middle - at).normalize_or_zero() * 1.5)
}

// Whether the top of a cap is pale from its outline down, with no line across it.
pub fn is_plain_on_top(tab: BrowserTab, pose: Pose) -> Bool {
  skyline = pose.skyline()
  depth = 0.2 * pose.form.radius * pose.scale
  walk = sweep(80, t => skyline[skyline.size / 2] + point(0.0, 1.5 + depth * t))
  colors_at(tab, walk).all(color => color.g > 225)
}

pub fn encloses(outline: [Point], at: Point) -> Bool {
  var turns = 0, from = outline[outline.size - 1]
  for to in outline {
    if from.y <= at.y < to.y and (to - from).cross(at - from) > 0.0 { turns += 1 }
    if to.y <= at.y < from.y and (to - from).cross(at - from) < 0.0 { turns -= 1 }
    from = to
  }

  turns != 0
}

// The marks, with those that are kept inside an outline taken out of it.
pub fn unclipped(marks: [Mark]) -> Marks {
  var found = Marks()
  for mark in marks {
    if mark is :inside(_, inner) { found += unclipped(inner) } else { found.push(mark) }
  }

  found
}

pub fn save(tab: BrowserTab) -> TestFile {
  tab.click("Save the plate")

  // The PNG takes real time to make, which the test's clock outruns. The time limit ends this.
  while tab.downloads().is_empty() { wait(100ms) }
  expect tab.downloads().size == 1
  tab.downloads()[0]
}
