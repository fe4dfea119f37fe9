// A finger on the sliders, which lie in the way of anyone who scrolls on a phone.
import test_tabs { BrowserTab, css, open_blank_tab }
import ./samples { scarlet }

with test_tabs

fn open_phone() -> BrowserTab {
  tab = open_blank_tab()
  tab.add_touch_screen()
  tab.resize(390, 800)
  tab.visit("/?plate={scarlet}")
  tab
}

// The heading goes with the page, so it tells how far that has scrolled.
fn scrolled(tab: BrowserTab) -> F64 { -tab.bounding_box(css("hgroup")).y }

// The point (265, 580) of the window, as measured from Cap width's corner.
fn on_cap_track(tab: BrowserTab) -> (F64, F64) {
  track = tab.bounding_box("Cap width")
  (265.0 - track.x, 580.0 - track.y)
}

test "a swipe up from Cap width's track scrolls, and keeps the mushroom and Redo" {
  set_time_limit(2m)
  tab = open_phone()
  tab.click("Find another")
  found = tab.address()
  tab.click("Undo")
  (x, y) = on_cap_track(tab)
  tab.finger_down("Cap width", x, y)
  tab.finger_move("Cap width", x, y - 200.0)
  tab.finger_up()
  expect scrolled(tab) > 150.0
  expect tab.value("Cap width") == "110" and tab.address() == "/?plate={scarlet}"
  expect tab.is_disabled("Undo")
  tab.click("Redo")
  expect tab.address() == found
}

test "a tap on a track or a sideways drag sets the dial, as one step" {
  set_time_limit(2m)
  tab = open_phone()
  (x, y) = on_cap_track(tab)
  if each(true, false) {
    tab.finger_down("Cap width", x, y)
  } else {
    tab.finger_down("Cap width", x - 62.0, y)
    tab.finger_move("Cap width", x, y)
    expect tab.name_of(css("canvas")).contains("Cap 154 mm")
  }

  tab.finger_up()
  expect tab.value("Cap width") == "154" and tab.address().contains("_154_")
  expect scrolled(tab) == 0.0
  tab.click("Undo")
  expect tab.value("Cap width") == "110" and tab.is_disabled("Undo")
}
