import test_tabs { css, open_tab, wait }
import ./looking { pixels }

with test_tabs

test "the plate fills its frame, and zooming in paints it more finely" {
  tab = open_tab("/")
  before = pixels(tab)
  expect F64(before) == tab.bounding_box(css(".frame")).width.round()
  tab.click("Zoom in")
  wait(1s)
  expect pixels(tab) == 2 * before
}

test "a window that's moved to another screen is painted to suit that one" {
  set_time_limit(2m)
  tab = open_tab("/")
  width = tab.bounding_box(css(".frame")).width
  for ratio in [1.25, 1.5, 2.0, 3.0, 1.75, 1.0] {
    tab.resize(1280, 800, pixel_ratio: ratio)
    wait(1s)
    expect F64(pixels(tab)) == (width * ratio).round()
  }
}

test "a double click or a pinch looks closer" {
  set_time_limit(2m)
  tab = open_tab("/")
  (width, before) = (tab.bounding_box(css("canvas")).width, pixels(tab))
  frame = css(".frame")
  if each(true, false) {
    tab.double_click(frame)
  } else {
    tab.finger_down(frame, 400.0, 300.0)
    tab.finger_down(frame, 500.0, 300.0, finger: 2)
    tab.finger_move(frame, 590.0, 300.0, finger: 2)
    tab.finger_up(finger: 2)
    tab.finger_up()
  }

  wait(1s)
  expect tab.bounding_box(css("canvas")).width > 1.5 * width and pixels(tab) >= 2 * before
}

test "the plate on screen has its paper's shape" {
  set_time_limit(2m)
  tab = open_tab("/")
  for (paper, shape) in [("A3", 420.0 / 297.0), ("8 × 10 in", 1.25), ("Classic", 4.0 / 3.0)] {
    tab.type("Paper", paper)
    wait(1s)
    picture = tab.bounding_box(css("canvas"))
    expect picture.height.is_near(picture.width / shape, 0.5)
      and picture.y + picture.height <= 800.0
    expect F64(pixels(tab)) == picture.width.round()
    expect tab.attribute(css("canvas"), "height")?.to_float()?.is_near(picture.height, 1.0) == true
  }
}
