import test_tabs { BrowserTab, css, open_blank_tab, open_tab, wait }
import ./classic
import ./design { Design }
import ./looking { stripes_round }
import ./samples { scarlet }
import ./specimen { grow }

with test_tabs

test "the painted gills, the painted rays and the page's words agree" {
  set_time_limit(2m)
  (spacing, spores) = each((40, "Rust spores"), (80, "White spores"))
  tab = open_tab("/")
  tab.resize(1280, 800, pixel_ratio: 3.0)
  tab.type("Gill spacing", "{spacing}")
  tab.click(spores)
  wait(1s)
  var design = Design()
  design.turn(:gill_spacing, spacing)
  gaps = grow(design).at(:elder).gaps().size
  expect stripes_round(tab, classic.chart_middle, classic.disc_radius - 1.5, 1200) == gaps
  expect stripes_round(tab, classic.print_middle, classic.disc_radius - 2.0, 1200) == gaps
  expect tab.name_of(css("canvas"))
    .ends_with(", {gaps} gills, and its spore print has {gaps} rays.")
}

test "it fits a phone either way up, and a small laptop" {
  (width, height) = each((360, 740), (844, 390), (1024, 600))
  tab = open_tab("/")
  tab.resize(width, height)
  plate = tab.bounding_box(css("canvas"))
  expect not tab.overflows_horizontally(css("html"))
  expect plate.width >= 340.0 and plate.y + plate.height <= F64(height)
}

test "the plate still shows on a laptop whose browser is zoomed to 300%" {
  tab = open_tab("/")
  tab.resize(426, 266)
  expect tab.bounding_box(css("canvas")).width >= 200.0
}

test "in a window of any shape, the plate can be made out and no button covers another" {
  set_time_limit(3m)
  tab = open_tab("/")
  for width in 320..1000 by 40 {
    for height in [280, 400, 900] {
      tab.resize(width, height)
      expect tab.bounding_box(css(".frame")).width >= 200.0
      expect not tab.overflows_horizontally(css("html"))
      buttons = tab.bounding_boxes(css("[role=tab], .export button"))
      expect buttons.all(button => buttons.count(other => other.overlaps(button)) == 1)
    }
  }
}

test "nothing that a wandering hand does breaks it" {
  set_time_limit(5m)
  tab = open_tab("/")
  tab.set_frame_rate(4)
  tab.run_random_steps(40)
}

test "on a phone, an upright plate leaves room for the dials under it" {
  tab = open_tab("/?sheet=a4_upright_tinted_fit")
  tab.resize(360, 740)
  plate = tab.bounding_box(css("canvas"))
  expect 370.0 < plate.height < 440.0 and (plate.width / plate.height).is_near(210.0 / 297.0, 0.002)
}

type OnShow = growth | wide | upright

fn open_touch_screen(width: Int, height: Int, shown: OnShow) -> BrowserTab {
  tab = open_blank_tab()
  tab.add_touch_screen()
  tab.resize(width, height)
  tab.set_reduced_motion(true)
  sheet = if shown == :upright { "&sheet=a4_upright_white_fit" } else { "" }
  tab.visit("/?plate={scarlet}{sheet}")
  if shown == :growth { tab.click("Watch it grow") }
  tab
}

test "a phone's split screen leaves room to use the controls" {
  set_time_limit(3m)
  (width, height) = each((360, 370), (412, 420), (320, 330))
  tab = open_touch_screen(width, height, each(OnShow.all))
  sheet = tab.bounding_box(css("canvas"))
  expect not tab.bounding_boxes(css("button")).any(button => button.overlaps(sheet))
  tab.scroll_by(css("canvas"), 0.0, 2000.0)
  stage = tab.bounding_box(css(".stage"))
  expect stage.y + stage.height <= F64(height) - 120.0
  for label in ["Save the plate", "Paper", "Name", "Cap width", "Find another"] {
    tab.hover(label)  // This fails if it's covered, but may leave it a hair off the window's edge.
    tab.scroll_by(label, 0.0, tab.bounding_box(label).y - F64(height - 80))
    control = tab.bounding_box(label)
    expect 0.0 <= control.y <= F64(height) - control.height
      and not control.overlaps(tab.bounding_box(css(".stage")))
  }

  tab.tap("Find another")
  expect tab.is_enabled("Undo")
}

test "on a whole phone, the picture stays in view while the dials scroll" {
  set_time_limit(2m)
  tab = open_touch_screen(390, 800, each(OnShow.all))
  tab.scroll_by(css("canvas"), 0.0, 2000.0)
  expect tab.bounding_box(css("canvas")).y == 0.0 and tab.bounding_box("Cap width").y < 400.0
}
