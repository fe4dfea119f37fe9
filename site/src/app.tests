import test_tabs { css, open_tab, wait }
import ./classic
import ./design { Design }
import ./looking { stripes_round }
import ./specimen { grow }

with test_tabs

test "the painted gills, the painted rays and the page's words agree" {
  set_time_limit(2m)
  (spacing, spores) = each((40, "Rust spores"), (80, "White spores"))
  tab = open_tab("/")
  tab.resize(1280, 800, pixel_ratio: 3.0)
  tab.type("Gill spacing", "{spacing}")
  tab.click(spores)
  wait(1s)
  var design = Design()
  design.turn(:gill_spacing, spacing)
  gaps = grow(design).at(:elder).gaps().size
  expect stripes_round(tab, classic.chart_middle, classic.disc_radius - 1.5, 1200) == gaps
  expect stripes_round(tab, classic.print_middle, classic.disc_radius - 2.0, 1200) == gaps
  expect tab.name_of(css("canvas"))
    .ends_with(", {gaps} gills, and its spore print has {gaps} rays.")
}

test "the page survives random clicks, typing and reloads" {
  set_time_limit(5m)
  tab = open_tab("/")
  tab.set_frame_rate(4)
  tab.run_random_steps(40)
}
