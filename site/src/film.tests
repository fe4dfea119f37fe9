import test_tabs { css, open_tab, wait }
import ./classic
import ./design { Design }
import ./looking { stripes_round }
import ./specimen { grow }

with test_tabs

test "Watch it grow plays from the button to old age, stops there, and can start over" {
  set_time_limit(2m)
  specimen = grow(Design())
  tab = open_tab("/")
  tab.set_frame_rate(4)
  tab.click("Watch it grow")
  expect tab.name_of(css("canvas"))
    .ends_with("Button, with {specimen.at(:button).gills.size} gills.")
  wait(10s)
  expect tab.name_of(css("canvas")).ends_with("Old, with {specimen.at(:elder).gills.size} gills.")
  tab.click("Play")
  expect tab.name_of(css("canvas")).contains("Button") and tab.is_visible("Pause")
}

test "winding Age by hand pauses the growth, and paints the gills of that age" {
  set_time_limit(2m)
  tab = open_tab("/")
  tab.resize(1280, 800, pixel_ratio: 2.0)
  tab.click("Watch it grow")
  tab.type("Age", "330")
  wait(1s)
  expect tab.value("Age") == "330" and tab.is_visible("Play")

  // The young cap is 16 + 0.33 × 94 mm wide, where the old one's 110 mm has a radius of 330.
  expect stripes_round(tab, classic.growth_chart_middle, 139.5, 500)
    == grow(Design()).at(:young).gills.size
}

test "the growth waits while the plate is showing" {
  tab = open_tab("/")
  tab.set_frame_rate(4)
  tab.click("Watch it grow")
  tab.click("The plate")
  wait(5s)
  tab.click("Watch it grow")
  expect tab.name_of(css("canvas")).contains("Button")
}

test "the growth doesn't start by itself for someone who asks for less motion" {
  tab = open_tab("/")
  tab.set_reduced_motion(true)
  tab.click("Watch it grow")
  expect tab.is_visible("Play")
}
