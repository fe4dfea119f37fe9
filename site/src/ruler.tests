// Lays a ruler on saved pictures. The layout says only where to look, and every length is in
// pixels.
import math { tau }
import test_tabs { TestColor, open_tab }
import ./figures/layout { Layout }
import ./link
import ./looking { save, white }
import ./picture { Picture, chunks }
import ./plane { Point, mix, point, polar }
import ./samples { coded, huge, scarlet, small }

with test_tabs

// `zoom` is how many pixels there are to each of the layout's units, which start from `origin`.
data Saved { picture: Picture, density: List<u8>, layout: Layout, zoom: F64, origin: Point }

fn Saved.spot(self, at: Point) -> Point { @origin + at * @zoom }

fn saved_as(code: Str, sheet_code: Str, name: Str = "") -> Saved {
  sheet = link.read_sheet(sheet_code) else panic("the sheet is damaged")
  png = save(open_tab("/?plate={code}&sheet={sheet_code}&name={name}")).body
  picture = Picture(png)
  (size, share) = (point(F64(picture.width), F64(picture.height)), sheet.shrunk_share())
  Saved {
    picture,
    density: chunks(png, "pHYs"),
    layout: Layout(coded(code), sheet),
    zoom: share * size.x / sheet.size().x,
    origin: size * (1.0 - share) / 2.0,
  }
}

// Dark ink and spores are sought on the ground, and pale spores on their card.
type Sought = dark | pale

fn Saved.has(self, sought: Sought, at: Point) -> Bool {
  color = @picture.pixel(
    at.x.to_int_clamped(0, @picture.width - 1),
    at.y.to_int_clamped(0, @picture.height - 1),
  )
  if sought == :dark { color.b < 165 } else { color.b > 100 }
}

// This comes in along many spokes, until each meets paint. Some meet a stray grain first, and some
// run down a bare line, so it takes the middle one.
fn Saved.across(self, middle: Point, sought: Sought, about: F64) -> F64 {
  reaches = List.filled_by(101, spoke => {
    var reach = about / 2.0 + 12.0
    while reach > 0.0 and not @has(sought, @spot(middle) + polar(reach, tau * F64(spoke) / 101.0)) {
      reach -= 0.25
    }

    reach
  })

  2.0 * reaches.sorted()[50]
}

// The middle of each stretch of this walk that's on paint, in steps.
fn Saved.stripes(self, sought: Sought, walk: [Point]) -> List<F64> {
  var middles = List<F64>(), length = 0
  for step, at in walk {
    if @has(sought, at) {
      length += 1
    } else if length > 0 {
      middles.push(F64(step) - F64(length) / 2.0)
      length = 0
    }
  }

  middles
}

// From a bar's first tick to its last. `near` is any point on its line.
fn Saved.bar(self, near: Point) -> F64 {
  var start = @spot(near), end = @spot(near)
  while @has(:dark, start) { start.x -= 1.0 }
  while @has(:dark, end) { end.x += 1.0 }
  steps = (end.x - start.x).to_int_clamped(0, @picture.width) + 8
  [first, _, _, last] = @stripes(
    :dark,
    List.filled_by(steps, x => start + point(F64(x - 4), -4.0 * @zoom)),
  ) else panic("a bar has four ticks")
  last - first
}

fn Saved.stated_bar(self) -> F64 {
  // The statement is on the left, so the bar begins or passes a little right of the middle.
  field = @layout.field
  walk =
    List.filled_by(300, x => point((field.left + field.right) / 2.0 + F64(x), field.top - 27.0))
  @bar(
    walk.first_where(at => every step in 0..25 { @has(:dark, @spot(at + point(F64(step), 0.0))) })
      else panic("no bar")
  )
}

// How blue it is at a point between the middles of four pixels.
fn Saved.blue_at(self, at: Point) -> F64 {
  (x, y) = (
    (at.x - 0.5).to_int_clamped(0, @picture.width),
    (at.y - 0.5).to_int_clamped(0, @picture.height),
  )
  rows = [y, y + 1].map(
    row => mix(
      F64(@picture.pixel(x, row).b),
      F64(@picture.pixel(x + 1, row).b),
      at.x - 0.5 - F64(x),
    )
  )
  mix(rows[0], rows[1], at.y - 0.5 - F64(y))
}

// The closest bare lines are about a pixel wide, and so only gray. So this walks just inside the
// rim, and counts each rise and fall. It averages three depths, so that a grain isn't taken for a
// ray.
fn Saved.rays(self, across: F64, least_rise: F64) -> Int {
  var turns = 0, direction = 1.0, farthest = 0.0
  for step in 0..20_000 {
    blues = [0.002, 0.0032, 0.0044].map(
      depth => @blue_at(
        @spot(@layout.print.at) + polar(across * (0.5 - depth), tau * F64(step) / 1e4)
      )
    )
    blue = (blues[0] + blues[1] + blues[2]) / 3.0
    if (farthest - blue) * direction > least_rise {
      direction = -direction
      if step >= 10_000 { turns += 1 }  // The first lap only gets it in step.
    }

    if (blue - farthest) * direction > 0.0 { farthest = blue }
  }

  turns / 2
}

// A tinted ground is mottled, but is always warm and light.
fn is_ground(color: TestColor, is_tinted: Bool) -> Bool {
  if is_tinted { color.a == 255 and 165 <= color.b < 230 } else { color == white }
}

// How many whole rows or columns of pixels are only ground, at the left, right, top and bottom.
fn Saved.bare_edges(self, is_tinted: Bool) -> List<Int> {
  (width, height) = (@picture.width, @picture.height)
  [
    bare_lines(height, is_tinted, (depth, y) => @picture.pixel(depth, y)),
    bare_lines(height, is_tinted, (depth, y) => @picture.pixel(width - 1 - depth, y)),
    bare_lines(width, is_tinted, (depth, x) => @picture.pixel(x, depth)),
    bare_lines(width, is_tinted, (depth, x) => @picture.pixel(x, height - 1 - depth)),
  ]
}

fn bare_lines(length: Int, is_tinted: Bool, color_at: fn(Int, Int) -> TestColor) -> Int {
  var depth = 0
  while every along in 0..length { is_ground(color_at(depth, along), is_tinted) } { depth += 1 }
  depth
}

// That many pixels are only ground, and the border begins within 8 more.
fn Saved.expect_bare(self, sides: Int, ends: Int, is_tinted: Bool = false) {
  for i, found in @bare_edges(is_tinted) {
    least = if i < 2 { sides } else { ends }
    expect least <= found < least + 8
  }
}

test "on Classic, the chart and the print are each 110 mm across by their own bars" {
  set_time_limit(5m)
  saved = saved_as(scarlet, "classic_wide_tinted_life")
  for study in [saved.layout.chart, saved.layout.print] {
    bar = saved.bar(study.caption_at() + point(0.0, 48.0))
    expect saved.across(study.at, :dark, 844.0).is_near(110.0 * bar / 30.0, 3.0)
  }
}

test "a stated scale is true in the saved picture" {
  set_time_limit(10m)
  (code, sheet, size, across, bar, rays) = each(
    (scarlet, "a2_wide_tinted_life", (7016, 4961), 1299.0, 354.0, 125),
    (scarlet, "a4_wide_tinted_life", (3508, 2480), 650.0, 177.0, 125),
    (small, "letter_wide_tinted_life", (3300, 2550), 591.0, 354.0, 58),
    (small, "a2_wide_tinted_life", (7016, 4961), 591.0, 354.0, 58),

    // A wider margin leaves life size as it is, and takes an A4 from a half down to a third.
    (scarlet, "a2_wide_tinted_life_30", (7016, 4961), 1299.0, 354.0, 125),
    (scarlet, "a4_wide_tinted_life_20", (3508, 2480), 433.0, 118.0, 125),
  )
  saved = saved_as(code, sheet)
  expect (saved.picture.width, saved.picture.height) == size
  expect saved.across(saved.layout.print.at, :dark, across).is_near(across, 3.0)
  expect saved.across(saved.layout.chart.at, :dark, across).is_near(across, 3.0)
  expect saved.stated_bar().is_near(bar, 3.0)
  expect saved.rays(across, 50.0) == rays
}

test "the largest mushroom keeps every ray on the smallest paper, at a quarter of life size" {
  set_time_limit(5m)
  saved = saved_as(huge, "in8x10_upright_white_life", name: "W".repeat(60))
  expect (saved.picture.width, saved.picture.height) == (2400, 3000)
  expect saved.layout.stated?.of == 4 and saved.has(:dark, saved.spot(saved.layout.print.at))
  expect saved.across(saved.layout.print.at, :pale, 472.0).is_near(472.0, 3.0)
  expect saved.stated_bar().is_near(89.0, 3.0)
  expect saved.rays(472.0, 20.0) == 369
}

test "a saved picture keeps its size, and its plate shrinks to leave the margin bare" {
  set_time_limit(10m)
  (sheet, size, sides, ends, across) = each(
    ("a3_wide_white_fit", (4961, 3508), 118, 118, 926.0),
    ("a3_wide_white_fit_30", (4961, 3508), 459, 354, 792.0),
    ("a4_upright_white_fit_20", (2480, 3508), 236, 290, 493.0),
    ("in16x20_upright_tinted_fit_30", (4800, 6000), 354, 416, 1018.0),
  )
  saved = saved_as(scarlet, sheet)
  expect (saved.picture.width, saved.picture.height) == size
  expect saved.density.be32(0) == 11811 and saved.density.be32(4) == 11811
  saved.expect_bare(sides, ends, is_tinted: sheet.contains("tinted"))
  print = saved.layout.print
  expect saved.across(print.at, :dark, across).is_near(across, 3.0)
  expect saved.rays(across, 50.0) == 125

  // Its bar has shrunk with it.
  expect saved.bar(print.caption_at() + point(0.0, 48.0)).is_near(across * 30.0 / 110.0, 3.0)
}

test "the largest mushroom, with the longest name, keeps the widest margin on the smallest paper" {
  set_time_limit(5m)
  saved = saved_as(huge, "in8x10_upright_white_fit_30", name: "W".repeat(60))
  expect (saved.picture.width, saved.picture.height) == (2400, 3000)
  saved.expect_bare(354, 419)
  expect saved.across(saved.layout.print.at, :pale, 491.0).is_near(491.0, 3.0)
  expect saved.rays(491.0, 20.0) == 369
}
