import math { tau }
import test_tabs { TestColor, css, open_tab, wait }
import ./classic { disc_radius, print_middle }
import ./design { Spores }
import ./looking { colors_at, pixels, save, white }
import ./picture { Picture, chunks }
import ./plane { Outline, Point, circle, point, polar, sweep }
import ./samples { coded }
import ./specimen { grow }

with test_tabs

// The middles of the nearest pixels of a picture that's 4500 wide.
fn on_pixels(points: [Point]) -> Outline {
  scale = 4500.0 / classic.width
  points.map(at => point((at.x * scale).floor() + 0.5, (at.y * scale).floor() + 0.5) / scale)
}

// Only an engraved print has grains that have drifted this far past its rim.
fn round_the_print() -> Outline {
  on_pixels(circle(print_middle, disc_radius + 1.0, steps: 400))
}

// This runs down the growing mushroom's shaded side, across its gills, and round the plate's print.
fn over_the_figures() -> Outline {
  on_pixels(
    sweep(100, t => point(460.0, 300.0 + 650.0 * t))
      + sweep(50, t => point(1000.0 + 340.0 * t, 520.0))
      + circle(print_middle, 100.0, steps: 50)
  )
}

fn rust_grains(colors: [TestColor]) -> Int { colors.count(color => color.r > color.b + 50) }

test "the saved plate is a large PNG with the mushroom's name" {
  set_time_limit(2m)
  tab = open_tab("/")
  tab.type("Name", "Elf")
  file = save(tab)
  expect file.name == "Elf.png" and file.body[1..4] == "PNG".bytes
  expect file.body.be32(16) == 4500 and file.body.be32(20) == 3375
}

test "a saved file has the Latin name if Name is empty, and no spaces at its ends" {
  set_time_limit(2m)
  (name, file_name) = each(("", "Nusquamita rubrovelata.png"), (" Moon cup ", "Moon cup.png"))
  tab = open_tab("/?plate={samples.scarlet}")
  tab.type("Name", name)
  expect save(tab).name == file_name
}

test "an upright Classic is saved turned" {
  set_time_limit(2m)
  tab = open_tab("/?plate={samples.scarlet}")
  tab.click("Upright")
  png = save(tab).body
  expect png.be32(16) == 3375 and png.be32(20) == 4500
}

test "an upright A4 is saved at 300 to the inch with a bare edge, even from Watch it grow" {
  set_time_limit(3m)
  tab = open_tab("/?plate={samples.scarlet}")
  tab.type("Paper", "A4")
  for choice in ["Upright", "White", "Watch it grow", "Pause"] { tab.click(choice) }
  growth = tab.bounding_box(css("canvas"))
  expect (growth.width / growth.height).is_near(4.0 / 3.0, 0.001)

  png = save(tab).body
  (saved, marked) = (Picture(png), chunks(png, "pHYs"))
  expect saved.width == 2480 and saved.height == 3508
  expect marked.be32(0) == 11811 and marked.be32(4) == 11811 and marked[8..] == [1]
  for depth in 0..118 {
    expect every x in 0..2480 {
      saved.pixel(x, depth) == white and saved.pixel(x, 3507 - depth) == white
    }

    expect every y in 0..3508 {
      saved.pixel(depth, y) == white and saved.pixel(2479 - depth, y) == white
    }
  }
}

test "the saved picture is the whole engraved plate, whatever the screen is showing" {
  set_time_limit(3m)
  tab = open_tab("/")
  tab.click("Watch it grow")
  tab.click("Pause")
  tab.click("Zoom in")
  tab.type("Cap width", "77")
  saved = Picture(save(tab).body)
  expect rust_grains(saved.colors_at(round_the_print())) > 10

  // It matches the plate at rest, along lines through the name, the caps, the stems, the studies
  // and the description.
  lines = [100.0, 280.0, 500.0, 850.0, 1126.0]
  walk = on_pixels(lines.flat_map(y => sweep(150, t => point(1.0 + 1598.0 * t, y))))
  tab.click("The plate")
  wait(1s)
  tab.set_printing(true)
  expect saved.colors_at(walk) == colors_at(tab, walk)
}

// Whether most of a short stretch of the print has dust on it, from `radius` outward. The print is
// its cap's mirror image. Dark spores lie on paper, and pale ones on a dark card.
fn is_dusty(saved: Picture, spores: Spores, angle: Int, radius: F64) -> Bool {
  stretch = sweep(10, t => print_middle + polar(radius + 4.0 * t, -tau * F64(angle) / 1e6))
  saved.colors_at(stretch)
      .count(color => if spores.is_pale { color.b > 110 } else { color.b < 145 })
    > 5
}

test "the saved print has dust under every gap, and a bare line just where there's a gill" {
  set_time_limit(5m)

  // These are the usual cap, the smallest at the widest spacing, and the largest at the closest.
  // That last has lines that are finer than a pixel, except near the rim.
  (code, radii) = each<(Str, List<F64>)>(
    ("27_verdigris_rust_veil_ring_110_45_20_35_115_16_55_25_40_20_45", [70.0, 100.0, 125.0, 145.0]),
    ("500_ivory_white_no_no_50_45_20_35_115_6_55_25_80_20_45", [40.0, 70.0, 100.0, 145.0]),
    ("9_plum_black_no_no_160_45_20_35_115_30_55_25_20_20_45", [125.0, 145.0]),
  )
  design = coded(code)
  oldest = grow(design).at(:elder)
  saved = Picture(save(open_tab("/?plate={code}")).body)
  for radius in radii {
    middles = oldest.gaps().map(gap => (gap.from + gap.to) / 2)
    expect middles.filter(angle => not is_dusty(saved, design.spores, angle, radius)) == []
    for gill in oldest.gills {
      // A line's tip goes 2 past its gill's end, and the stretch is 4 long.
      past_end = disc_radius * F64(gill.start) / F64(oldest.girth) - radius
      if 0.0 < past_end < 6.0 { continue }
      expect is_dusty(saved, design.spores, gill.angle, radius) == (past_end > 0.0)
    }
  }
}

// A test's browser never closes its print dialog, so the canvas stays as it was sent to the
// printer.
test "Print waits for the engraving of a dial that has just moved" {
  set_time_limit(2m)
  tab = open_tab("/")

  // On a coarser screen, the pixels round the print would overlap its rays.
  tab.resize(1280, 800, pixel_ratio: 3.0)
  tab.type("Cap width", "77")
  expect pixels(tab) < 4500 and rust_grains(colors_at(tab, round_the_print())) == 0
  tab.click("Print")
  wait(1s)
  expect pixels(tab) == 4500 and rust_grains(colors_at(tab, round_the_print())) > 10
}

test "the browser's own print command engraves a dial that has just moved" {
  set_time_limit(2m)
  tab = open_tab("/")
  tab.type("Cap width", "77")
  tab.set_printing(true)
  expect pixels(tab) == 4500 and rust_grains(colors_at(tab, round_the_print())) > 10
}

test "Print stops the growth, and prints that moment engraved" {
  set_time_limit(2m)
  tab = open_tab("/")
  tab.set_frame_rate(4)
  tab.click("Watch it grow")
  wait(3s)
  moment = tab.value("Age")
  tab.click("Print")
  wait(1s)
  expect pixels(tab) == 4500 and tab.is_visible("Play") and tab.value("Age") == moment

  at_rest = open_tab("/")
  at_rest.click("Watch it grow")
  at_rest.type("Age", moment)
  wait(1s)
  at_rest.set_printing(true)
  expect colors_at(tab, over_the_figures()) == colors_at(at_rest, over_the_figures())
}

// The things that make the screen show a quick wash.
type Haste = dial | name | playing | winding | dial_in_growth

test "whatever keeps the screen to a wash, what's printed is that picture at rest" {
  set_time_limit(5m)
  tab = open_tab("/")
  tab.set_frame_rate(1)
  tab.click("Over the young cap")  // A veiled button has no engraving in sight.

  // This screen is so fine that it's painted with the printer's pixels.
  tab.resize(1400, 900, pixel_ratio: 5.0)
  haste = each(Haste.all)
  if haste is :playing | :winding | :dial_in_growth { tab.click("Watch it grow") }
  if haste == :dial_in_growth { tab.click("Pause") }
  match haste {
    :dial | :dial_in_growth => tab.type("Cap width", "77")
    :name => tab.type("Name", "E")
    :winding => tab.type("Age", "600")
    :playing => expect tab.is_visible("Pause")
  }

  washed = colors_at(tab, over_the_figures())
  tab.set_printing(true)
  printed = colors_at(tab, over_the_figures())
  tab.set_printing(false)
  if haste == :playing { tab.click("Pause") }
  wait(1s)
  expect pixels(tab) == 4500
  expect printed == colors_at(tab, over_the_figures()) and printed != washed
}

test "a link that's copied straight after a change gives a friend the same mushroom" {
  tab = open_tab("/")
  tab.type("Cap width", "77")
  tab.click("Copy link")
  expect tab.has_text(css(".toast"), "copied")
  copied = tab.copied() else panic("nothing was copied")
  expect copied.starts_with("http") and copied.ends_with(tab.address())
  friend = open_tab(tab.address(), browser: "friend")
  expect friend.value("Cap width") == "77"
  expect friend.name_of(css("canvas")) == tab.name_of(css("canvas"))
}
