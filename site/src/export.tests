import math { tau }
import test_tabs { TestColor, css, open_tab, wait }
import ./classic { disc_radius, print_middle }
import ./design { Spores }
import ./looking { colors_at, on_pixels, round_the_print, rust_grains, save, white }
import ./picture { Picture, chunks }
import ./plane { point, polar, sweep }
import ./samples { coded }
import ./specimen { grow }

with test_tabs

test "the saved plate is a large PNG with the mushroom's name" {
  set_time_limit(2m)
  tab = open_tab("/")
  tab.type("Name", "Elf")
  file = save(tab)
  expect file.name == "Elf.png" and file.body[1..4] == "PNG".bytes
  expect file.body.be32(16) == 4500 and file.body.be32(20) == 3375
}

test "a saved file has the Latin name if Name is empty, and no spaces at its ends" {
  set_time_limit(2m)
  (name, file_name) = each(("", "Nusquamita rubrovelata.png"), (" Moon cup ", "Moon cup.png"))
  tab = open_tab("/?plate={samples.scarlet}")
  tab.type("Name", name)
  expect save(tab).name == file_name
}

test "an upright Classic is saved turned" {
  set_time_limit(2m)
  tab = open_tab("/?plate={samples.scarlet}")
  tab.click("Upright")
  png = save(tab).body
  expect png.be32(16) == 3375 and png.be32(20) == 4500
}

test "an upright A4 is saved at 300 to the inch with a bare edge, even from Watch it grow" {
  set_time_limit(3m)
  tab = open_tab("/?plate={samples.scarlet}")
  tab.type("Paper", "A4")
  for choice in ["Upright", "White", "Watch it grow", "Pause"] { tab.click(choice) }
  growth = tab.bounding_box(css("canvas"))
  expect (growth.width / growth.height).is_near(4.0 / 3.0, 0.001)

  png = save(tab).body
  (saved, marked) = (Picture(png), chunks(png, "pHYs"))
  expect saved.width == 2480 and saved.height == 3508
  expect marked.be32(0) == 11811 and marked.be32(4) == 11811 and marked[8..] == [1]
  for depth in 0..118 {
    expect every x in 0..2480 {
      saved.pixel(x, depth) == white and saved.pixel(x, 3507 - depth) == white
    }

    expect every y in 0..3508 {
      saved.pixel(depth, y) == white and saved.pixel(2479 - depth, y) == white
    }
  }
}

test "the saved picture is the whole engraved plate, whatever the screen is showing" {
  set_time_limit(3m)
  tab = open_tab("/")
  tab.click("Watch it grow")
  tab.click("Pause")
  tab.click("Zoom in")
  tab.type("Cap width", "77")
  saved = Picture(save(tab).body)
  expect rust_grains(saved.colors_at(round_the_print())) > 10

  // It matches the plate at rest, along lines through the name, the caps, the stems, the studies
  // and the description.
  lines = [100.0, 280.0, 500.0, 850.0, 1126.0]
  walk = on_pixels(lines.flat_map(y => sweep(150, t => point(1.0 + 1598.0 * t, y))))
  tab.click("The plate")
  wait(1s)
  tab.set_printing(true)
  expect saved.colors_at(walk) == colors_at(tab, walk)
}

// Whether most of a short stretch of the print has dust on it, from `radius` outward. The print is
// its cap's mirror image. Dark spores lie on paper, and pale ones on a dark card.
fn is_dusty(saved: Picture, spores: Spores, angle: Int, radius: F64) -> Bool {
  stretch = sweep(10, t => print_middle + polar(radius + 4.0 * t, -tau * F64(angle) / 1e6))
  saved.colors_at(stretch)
      .count(color => if spores.is_pale { color.b > 110 } else { color.b < 145 })
    > 5
}

test "the saved print has dust under every gap, and a bare line just where there's a gill" {
  set_time_limit(5m)

  // These are the usual cap, the smallest at the widest spacing, and the largest at the closest.
  // That last has lines that are finer than a pixel, except near the rim.
  (code, radii) = each<(Str, List<F64>)>(
    ("27_verdigris_rust_veil_ring_110_45_20_35_115_16_55_25_40_20_45", [70.0, 100.0, 125.0, 145.0]),
    ("500_ivory_white_no_no_50_45_20_35_115_6_55_25_80_20_45", [40.0, 70.0, 100.0, 145.0]),
    ("9_plum_black_no_no_160_45_20_35_115_30_55_25_20_20_45", [125.0, 145.0]),
  )
  design = coded(code)
  oldest = grow(design).at(:elder)
  saved = Picture(save(open_tab("/?plate={code}")).body)
  for radius in radii {
    middles = oldest.gaps().map(gap => (gap.from + gap.to) / 2)
    expect middles.filter(angle => not is_dusty(saved, design.spores, angle, radius)) == []
    for gill in oldest.gills {
      // A line's tip goes 2 past its gill's end, and the stretch is 4 long.
      past_end = disc_radius * F64(gill.start) / F64(oldest.girth) - radius
      if 0.0 < past_end < 6.0 { continue }
      expect is_dusty(saved, design.spores, gill.angle, radius) == (past_end > 0.0)
    }
  }
}

test "a link that's copied straight after a change gives a friend the same mushroom" {
  tab = open_tab("/")
  tab.type("Cap width", "77")
  tab.click("Copy link")
  expect tab.has_text(css(".toast"), "copied")
  copied = tab.copied() else panic("nothing was copied")
  expect copied.starts_with("http") and copied.ends_with(tab.address())
  friend = open_tab(tab.address(), browser: "friend")
  expect friend.value("Cap width") == "77"
  expect friend.name_of(css("canvas")) == tab.name_of(css("canvas"))
}
