// A finger on the sliders, which lie in the way of anyone who scrolls on a phone.
import random
import test_tabs { BrowserTab, css, open_blank_tab }
import ./design { Dial }
import ./plane { Outline, point }
import ./samples { scarlet }

with test_tabs

// The plate on a wide Classic or an upright A4, or Watch it grow, paused at the button.
pub type OnShow = wide | upright | growth

// Opens Scarlet. The usual size is a phone's.
pub fn open_touch_screen(width: Int = 390, height: Int = 800, shown: OnShow = :wide) -> BrowserTab {
  tab = open_blank_tab()
  tab.add_touch_screen()
  tab.resize(width, height)
  sheet = if shown == :upright { "&sheet=a4_upright_white_fit" } else { "" }
  tab.visit("/?plate={scarlet}{sheet}")
  if shown == :growth {
    tab.set_reduced_motion(true)  // Then it doesn't start to play.
    tab.click("Watch it grow")
  }

  tab
}

// The heading goes with the page, so it tells how far that has scrolled.
fn scrolled(tab: BrowserTab) -> F64 { -tab.bounding_box(css("hgroup")).y }

// The point (265, 580) of the window, as measured from Cap width's corner.
fn on_cap_track(tab: BrowserTab) -> (F64, F64) {
  track = tab.bounding_box("Cap width")
  (265.0 - track.x, 580.0 - track.y)
}

test "a swipe up from Cap width's track scrolls, and keeps the mushroom and Redo" {
  set_time_limit(2m)
  tab = open_touch_screen()
  tab.click("Find another")
  found = tab.address()
  tab.click("Undo")
  (x, y) = on_cap_track(tab)
  tab.finger_down("Cap width", x, y)
  tab.finger_move("Cap width", x, y - 200.0)
  tab.finger_up()
  expect scrolled(tab) > 150.0
  expect tab.value("Cap width") == "110" and tab.address() == "/?plate={scarlet}"
  expect tab.is_disabled("Undo")
  tab.click("Redo")
  expect tab.address() == found
}

test "a tap on a track or a sideways drag sets the dial, as one step" {
  set_time_limit(2m)
  tab = open_touch_screen()
  (x, y) = on_cap_track(tab)
  if each(true, false) {
    tab.finger_down("Cap width", x, y)
  } else {
    tab.finger_down("Cap width", x - 62.0, y)
    tab.finger_move("Cap width", x, y)
    expect tab.name_of(css("canvas")).contains("Cap 154 mm")
  }

  tab.finger_up()
  expect tab.value("Cap width") == "154" and tab.address().contains("_154_")
  expect scrolled(tab) == 0.0
  tab.click("Undo")
  expect tab.value("Cap width") == "110" and tab.is_disabled("Undo")
}

test "a tap on the right end of Age shows old age, and changes neither the address nor Undo" {
  set_time_limit(2m)
  tab = open_touch_screen()
  tab.click("Watch it grow")
  tab.click("Pause")
  track = tab.bounding_box("Age")
  tab.finger_down("Age", track.width - 1.0, track.height / 2.0)
  tab.finger_up()
  expect tab.name_of(css("canvas")) == "Nusquamita rubrovelata as it grows. Old, with 125 gills."
  expect tab.address() == "/?plate={scarlet}" and tab.is_disabled("Undo")
}

// All that a slider can change.
fn state(tab: BrowserTab, slider: Str) -> (Text?, Text, Text, Bool, Bool) {
  reading = tab.attribute(slider, "aria-valuetext")
  picture = tab.name_of(css("canvas"))
  (reading, picture, tab.address(), tab.is_enabled("Undo"), tab.is_enabled("Redo"))
}

// The ways that a finger goes to scroll: straight, at a slant, just diagonally, and after a wobble.
fn swipes(edit dice: random.Rng) -> List<Outline> {
  slant = 130.0 * dice.float() - 65.0
  wobble = point(20.0 * dice.float() - 10.0, 0.0)
  [
    [point(0.0, -80.0)],
    [point(slant, 80.0)],
    [point(-80.0, -80.0)],
    [wobble, wobble + point(0.0, 80.0)],
  ]
}

test "no swipe that scrolls changes anything, wherever on any slider it starts" {
  set_time_limit(5m)
  tab = open_touch_screen(shown: :growth)
  tab.click("Find another")
  found = tab.address()
  tab.click("Undo")
  sliders = Dial.all.map(dial => Text(dial.label)) + ["Age"]
  expect sliders.size == tab.count(css("input[type=range]"))
  var dice = random.new(1)
  for slider in sliders {
    // This leaves room to swipe either way. Age stays put, with the picture.
    if slider != "Age" {
      tab.scroll_by(css("canvas"), 0.0, tab.bounding_box(slider).y - 540.0)
    }

    (before, knob) = (state(tab, slider), tab.value(slider))
    for swipe in swipes(edit dice) {
      (top, track) = (scrolled(tab), tab.bounding_box(slider))

      // It's on a whole pixel, or rounding could make the browser take a diagonal for a drag.
      along = track.x + 1.0 + (track.width - 2.0) * dice.float()
      start = point(along.round() - track.x, (track.y + track.height / 2.0).round() - track.y)
      tab.finger_down(slider, start.x, start.y)
      for way in swipe { tab.finger_move(slider, start.x + way.x, start.y + way.y) }
      expect state(tab, slider) == before
      tab.finger_up()
      expect state(tab, slider) == before and tab.value(slider) == knob and scrolled(tab) != top
    }
  }

  tab.click("Redo")
  expect tab.address() == found
}

test "a slider still takes the keys, a tap and the mouse after a swipe, each as a step" {
  set_time_limit(2m)
  tab = open_touch_screen()
  var settings: List<Text> = [Text("110")]
  for way in 0..3 {
    tab.finger_down("Cap width", 20.0, 12.0)
    tab.finger_move("Cap width", 20.0, -20.0)
    tab.finger_up()
    match way {
      0 => tab.press_in("Cap width", "end")
      1 => tab.tap("Cap width")
      else => {
        tab.point_at("Cap width", 80.0, 12.0)
        tab.pointer_down()
        tab.point_at("Cap width", -10.0, 60.0)
        tab.pointer_up()
      }
    }

    settings.push(tab.value("Cap width"))
  }

  expect settings == ["110", "160", "105", "50"]
  for setting in reverse settings[..3] {
    tab.click("Undo")
    expect tab.value("Cap width") == setting
  }

  expect tab.is_disabled("Undo")
}
