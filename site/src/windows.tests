// The page in windows of many shapes and sizes. test/windows.py tries every control in still more.
import test_tabs { BrowserTab, css, open_blank_tab, open_tab, wait }
import ./samples
import ./touch { OnShow, open_touch_screen }

with test_tabs

test "the plate fits a phone either way up, and a small laptop" {
  (width, height) = each((360, 740), (844, 390), (1024, 600))
  tab = open_tab("/")
  tab.resize(width, height)
  plate = tab.bounding_box(css("canvas"))
  expect not tab.overflows_horizontally(css("html"))
  expect plate.width >= 340.0 and plate.y + plate.height <= F64(height)
}

test "the plate still shows on a laptop whose browser is zoomed to 300%" {
  tab = open_tab("/")
  tab.resize(426, 266)
  expect tab.bounding_box(css("canvas")).width >= 200.0
}

test "in a window of any shape, the plate can be made out and no button covers another" {
  set_time_limit(3m)
  tab = open_tab("/")
  for width in 320..1000 by 40 {
    for height in [280, 400, 900] {
      tab.resize(width, height)
      expect tab.bounding_box(css(".frame")).width >= 200.0
      expect not tab.overflows_horizontally(css("html"))
      buttons = tab.bounding_boxes(css("[role=tab], .export button"))
      expect buttons.all(button => buttons.count(other => other.overlaps(button)) == 1)
    }
  }
}

test "on a phone, an upright plate leaves room for the dials under it" {
  tab = open_tab("/?sheet=a4_upright_tinted_fit")
  tab.resize(360, 740)
  plate = tab.bounding_box(css("canvas"))
  expect 370.0 < plate.height < 440.0 and (plate.width / plate.height).is_near(210.0 / 297.0, 0.002)
}

test "a phone's split screen leaves room to use the controls" {
  set_time_limit(3m)
  (width, height) = each((360, 370), (412, 420), (320, 330))
  tab = open_touch_screen(width: width, height: height, shown: each(OnShow.all))
  sheet = tab.bounding_box(css("canvas"))
  expect not tab.bounding_boxes(css("button")).any(button => button.overlaps(sheet))
  tab.scroll_by(css("canvas"), 0.0, 2000.0)
  stage = tab.bounding_box(css(".stage"))
  expect stage.y + stage.height <= F64(height) - 120.0
  for label in ["Save the plate", "Paper", "Name", "Cap width", "Find another"] {
    tab.hover(label)  // This fails if it's covered, but may leave it a hair off the window's edge.
    tab.scroll_by(label, 0.0, tab.bounding_box(label).y - F64(height - 80))
    control = tab.bounding_box(label)
    expect 0.0 <= control.y <= F64(height) - control.height
      and not control.overlaps(tab.bounding_box(css(".stage")))
  }

  tab.tap("Find another")
  expect tab.is_enabled("Undo")
}

test "on a whole phone, the picture stays in view while the dials scroll" {
  set_time_limit(2m)
  tab = open_touch_screen(shown: each(OnShow.all))
  tab.scroll_by(css("canvas"), 0.0, 2000.0)
  expect tab.bounding_box(css("canvas")).y == 0.0 and tab.bounding_box("Cap width").y < 400.0
}

// No button lies over the sheet or another control, and the zoom's three are within the window.
fn expect_clear_sheet(tab: BrowserTab, width: Int) {
  sheet = tab.bounding_box(css("canvas"))
  controls = tab.bounding_boxes(css(".stage :is(button, input), [role=tab], .export button"))
  expect not tab.bounding_boxes(css("button")).any(button => button.overlaps(sheet))
  for label in ["Zoom in", "Zoom out", "Show all"] {
    button = tab.bounding_box(label)
    expect button.width >= 24.0 and 0.0 <= button.x <= F64(width) - button.width
    expect controls.count(other => other.overlaps(button)) == 1
  }
}

test "no button lies over the sheet, and the buttons zoom in and back out" {
  set_time_limit(3m)
  (width, showing) = (each(390, 1280), each("The plate", "Watch it grow"))
  tab = open_tab("/?plate={samples.scarlet}&sheet=a4_upright_white_fit_20")
  tab.set_frame_rate(4)
  tab.resize(width, 800)
  tab.click(showing)
  if showing == "Watch it grow" { tab.click("Pause") }
  whole = tab.bounding_box(css("canvas"))
  for way_out in ["Zoom out", "Show all"] {
    expect_clear_sheet(tab, width)
    tab.click("Zoom in")
    wait(1s)
    expect tab.bounding_box(css("canvas")).width.is_near(2.0 * whole.width, 0.5)
    tab.click(way_out)
    wait(1s)
    expect tab.bounding_box(css("canvas")) == whole
  }
}

test "the sheet is clear of buttons in a window of any shape, with a mouse or a touch screen" {
  set_time_limit(5m)
  (is_touched, showing) = (each(false, true), each("The plate", "Watch it grow"))
  tab = open_blank_tab()
  if is_touched { tab.add_touch_screen() }
  tab.visit("/")
  tab.set_frame_rate(4)
  tab.click(showing)
  if showing == "Watch it grow" { tab.click("Pause") }
  for width in [320, 660, 840, 1280] {
    for height in [280, 900] {
      tab.resize(width, height)
      expect_clear_sheet(tab, width)
    }
  }
}
