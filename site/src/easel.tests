import test_tabs { BrowserTab, css, open_blank_tab, open_tab, wait }
import ./classic
import ./looking { colors_at, pixels }
import ./samples

with test_tabs

test "the plate fills its frame, and zooming in paints it more finely" {
  tab = open_tab("/")
  before = pixels(tab)
  expect F64(before) == tab.bounding_box(css(".frame")).width.round()
  tab.click("Zoom in")
  wait(1s)
  expect pixels(tab) == 2 * before
}

test "a window that's moved to another screen is painted to suit that one" {
  set_time_limit(2m)
  tab = open_tab("/")
  width = tab.bounding_box(css(".frame")).width
  for ratio in [1.25, 1.5, 2.0, 3.0, 1.75, 1.0] {
    tab.resize(1280, 800, pixel_ratio: ratio)
    wait(1s)
    expect F64(pixels(tab)) == (width * ratio).round()
  }
}

test "a double click or a pinch looks closer" {
  set_time_limit(2m)
  tab = open_tab("/")
  (width, before) = (tab.bounding_box(css("canvas")).width, pixels(tab))
  frame = css(".frame")
  if each(true, false) {
    tab.double_click(frame)
  } else {
    tab.finger_down(frame, 400.0, 300.0)
    tab.finger_down(frame, 500.0, 300.0, finger: 2)
    tab.finger_move(frame, 590.0, 300.0, finger: 2)
    tab.finger_up(finger: 2)
    tab.finger_up()
  }

  wait(1s)
  expect tab.bounding_box(css("canvas")).width > 1.5 * width and pixels(tab) >= 2 * before
}

test "a printout has the whole of the latest plate, and nothing else" {
  set_time_limit(2m)
  tab = open_tab("/")
  tab.click("Zoom in")
  wait(1s)
  before = pixels(tab)
  tab.click("White spores")
  tab.set_printing(true)
  expect pixels(tab) == 4500 and not tab.is_visible("Find another")
  expect colors_at(tab, [classic.print_middle])[0].r == 40  // That's the dark card.
  expect tab.bounding_box(css("canvas")).width <= tab.bounding_box(css(".frame")).width
  tab.set_printing(false)
  expect pixels(tab) == before and tab.is_visible("Find another")
}

test "a printout fills most of one sheet, and no more, from a postcard up to legal paper" {
  set_time_limit(3m)
  (width_mm, height_mm) =
    each((152, 102), (178, 127), (210, 148), (254, 203), (279, 216), (297, 210), (356, 216))

  // The window stands for a sheet on its side, inside margins of a centimeter.
  (width, height) = ((width_mm - 20) * 960 / 254, (height_mm - 20) * 960 / 254)
  tab = open_tab("/")
  tab.resize(width, height)
  tab.set_printing(true)
  picture = tab.bounding_box(css("canvas"))
  expect tab.bounding_box(css("html")).height <= F64(height)
  expect picture.y + picture.height <= F64(height) and picture.x + picture.width <= F64(width)
  expect picture.height > 0.9 * F64(height)
}

test "the plate on screen has its paper's shape" {
  set_time_limit(2m)
  tab = open_tab("/")
  for (paper, shape) in [("A3", 420.0 / 297.0), ("8 × 10 in", 1.25), ("Classic", 4.0 / 3.0)] {
    tab.type("Paper", paper)
    wait(1s)
    picture = tab.bounding_box(css("canvas"))
    expect picture.height.is_near(picture.width / shape, 0.5)
      and picture.y + picture.height <= 800.0
    expect F64(pixels(tab)) == picture.width.round()
    expect tab.attribute(css("canvas"), "height")?.to_float()?.is_near(picture.height, 1.0) == true
  }
}

// No button lies over the sheet or another control, and the zoom's three are within the window.
fn expect_clear_sheet(tab: BrowserTab, width: Int) {
  sheet = tab.bounding_box(css("canvas"))
  controls = tab.bounding_boxes(css(".stage :is(button, input), [role=tab], .export button"))
  expect not tab.bounding_boxes(css("button")).any(button => button.overlaps(sheet))
  for label in ["Zoom in", "Zoom out", "Show all"] {
    button = tab.bounding_box(label)
    expect button.width >= 24.0 and 0.0 <= button.x <= F64(width) - button.width
    expect controls.count(other => other.overlaps(button)) == 1
  }
}

test "no button lies over the sheet, and the buttons zoom in and back out" {
  set_time_limit(3m)
  (width, showing) = (each(390, 1280), each("The plate", "Watch it grow"))
  tab = open_tab("/?plate={samples.scarlet}&sheet=a4_upright_white_fit_20")
  tab.set_frame_rate(4)
  tab.resize(width, 800)
  tab.click(showing)
  if showing == "Watch it grow" { tab.click("Pause") }
  whole = tab.bounding_box(css("canvas"))
  for way_out in ["Zoom out", "Show all"] {
    expect_clear_sheet(tab, width)
    tab.click("Zoom in")
    wait(1s)
    expect tab.bounding_box(css("canvas")).width.is_near(2.0 * whole.width, 0.5)
    tab.click(way_out)
    wait(1s)
    expect tab.bounding_box(css("canvas")) == whole
  }
}

test "the sheet is clear of buttons in a window of any shape, with a mouse or a touch screen" {
  set_time_limit(5m)
  (is_touched, showing) = (each(false, true), each("The plate", "Watch it grow"))
  tab = open_blank_tab()
  if is_touched { tab.add_touch_screen() }
  tab.visit("/")
  tab.set_frame_rate(4)
  tab.click(showing)
  if showing == "Watch it grow" { tab.click("Pause") }
  for width in [320, 660, 840, 1280] {
    for height in [280, 900] {
      tab.resize(width, height)
      expect_clear_sheet(tab, width)
    }
  }
}
