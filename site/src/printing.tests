import test_tabs { css, open_tab, wait }
import ./classic
import ./looking { colors_at, on_pixels, pixels, round_the_print, rust_grains }
import ./plane { Outline, circle, point, sweep }
import ./sheet { Paper }

with test_tabs

test "at the coarse grain, every paper is a canvas that a phone allows" {
  for paper in Paper.all {
    (width, height) = pixels_for(Sheet { paper }, :coarse)
    expect width <= 4500 and width * height <= 4096 * 4096
  }
}

test "a printout has the whole of the latest plate, and nothing else" {
  set_time_limit(2m)
  tab = open_tab("/")
  tab.click("Zoom in")
  wait(1s)
  before = pixels(tab)
  tab.click("White spores")
  tab.set_printing(true)
  expect pixels(tab) == 4500 and not tab.is_visible("Find another")
  expect colors_at(tab, [classic.print_middle])[0].r == 40  // That's the dark card.
  expect tab.bounding_box(css("canvas")).width <= tab.bounding_box(css(".frame")).width
  tab.set_printing(false)
  expect pixels(tab) == before and tab.is_visible("Find another")
}

test "a printout fills most of one sheet, and no more, from a postcard up to legal paper" {
  set_time_limit(3m)
  (width_mm, height_mm) =
    each((152, 102), (178, 127), (210, 148), (254, 203), (279, 216), (297, 210), (356, 216))

  // The window stands for a sheet on its side, inside margins of a centimeter.
  (width, height) = ((width_mm - 20) * 960 / 254, (height_mm - 20) * 960 / 254)
  tab = open_tab("/")
  tab.resize(width, height)
  tab.set_printing(true)
  picture = tab.bounding_box(css("canvas"))
  expect tab.bounding_box(css("html")).height <= F64(height)
  expect picture.y + picture.height <= F64(height) and picture.x + picture.width <= F64(width)
  expect picture.height > 0.9 * F64(height)
}

// This runs down the growing mushroom's shaded side, across its gills, and round the plate's print.
fn over_the_figures() -> Outline {
  on_pixels(
    sweep(100, t => point(460.0, 300.0 + 650.0 * t))
      + sweep(50, t => point(1000.0 + 340.0 * t, 520.0))
      + circle(classic.print_middle, 100.0, steps: 50)
  )
}

// A test's browser never closes its print dialog, so the canvas stays as it was sent to the
// printer.
test "Print waits for the engraving of a dial that has just moved" {
  set_time_limit(2m)
  tab = open_tab("/")

  // On a coarser screen, the pixels round the print would overlap its rays.
  tab.resize(1280, 800, pixel_ratio: 3.0)
  tab.type("Cap width", "77")
  expect pixels(tab) < 4500 and rust_grains(colors_at(tab, round_the_print())) == 0
  tab.click("Print")
  wait(1s)
  expect pixels(tab) == 4500 and rust_grains(colors_at(tab, round_the_print())) > 10
}

test "the browser's own print command engraves a dial that has just moved" {
  set_time_limit(2m)
  tab = open_tab("/")
  tab.type("Cap width", "77")
  tab.set_printing(true)
  expect pixels(tab) == 4500 and rust_grains(colors_at(tab, round_the_print())) > 10
}

test "Print stops the growth, and prints that moment engraved" {
  set_time_limit(2m)
  tab = open_tab("/")
  tab.set_frame_rate(4)
  tab.click("Watch it grow")
  wait(3s)
  moment = tab.value("Age")
  tab.click("Print")
  wait(1s)
  expect pixels(tab) == 4500 and tab.is_visible("Play") and tab.value("Age") == moment

  at_rest = open_tab("/")
  at_rest.click("Watch it grow")
  at_rest.type("Age", moment)
  wait(1s)
  at_rest.set_printing(true)
  expect colors_at(tab, over_the_figures()) == colors_at(at_rest, over_the_figures())
}

// The things that make the screen show a quick wash.
type Haste = dial | name | playing | winding | dial_in_growth

test "whatever keeps the screen to a wash, what's printed is that picture at rest" {
  set_time_limit(5m)
  tab = open_tab("/")
  tab.set_frame_rate(1)
  tab.click("Over the young cap")  // A veiled button has no engraving in sight.

  // This screen is so fine that it's painted with the printer's pixels.
  tab.resize(1400, 900, pixel_ratio: 5.0)
  haste = each(Haste.all)
  if haste is :playing | :winding | :dial_in_growth { tab.click("Watch it grow") }
  if haste == :dial_in_growth { tab.click("Pause") }
  match haste {
    :dial | :dial_in_growth => tab.type("Cap width", "77")
    :name => tab.type("Name", "E")
    :winding => tab.type("Age", "600")
    :playing => expect tab.is_visible("Pause")
  }

  washed = colors_at(tab, over_the_figures())
  tab.set_printing(true)
  printed = colors_at(tab, over_the_figures())
  tab.set_printing(false)
  if haste == :playing { tab.click("Pause") }
  wait(1s)
  expect pixels(tab) == 4500
  expect printed == colors_at(tab, over_the_figures()) and printed != washed
}
