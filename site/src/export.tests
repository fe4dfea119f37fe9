import test_tabs { BrowserTab, TestColor, TestFile, css, open_tab, wait }
import ./looking { colors_at, pixels }
import ./picture { Picture }
import ./plane { Outline, Point, circle, point, polar, sweep }

with test_tabs

const print_middle = point(1290.0, 868.0)

fn save(tab: BrowserTab) -> TestFile {
  tab.click("Save the plate")

  // The PNG takes real time to make, which the test's clock outruns. The time limit ends this.
  while tab.downloads().is_empty() { wait(100ms) }
  expect tab.downloads().size == 1
  tab.downloads()[0]
}

// The middles of the nearest pixels of a picture that's 4500 wide.
fn on_pixels(points: [Point]) -> Outline {
  scale = 4500.0 / 1600.0
  points.map(at => point((at.x * scale).floor() + 0.5, (at.y * scale).floor() + 0.5) / scale)
}

// Only an engraved print has grains that have drifted this far past its rim.
fn round_the_print() -> Outline { on_pixels(circle(print_middle, 151.0, steps: 400)) }

fn rust_grains(colors: [TestColor]) -> Int { colors.count(color => color.r > color.b + 50) }

test "the saved plate is a large PNG with the mushroom's name" {
  set_time_limit(2m)
  tab = open_tab("/")
  tab.type("Name", "Elf")
  file = save(tab)
  expect file.name == "Elf.png" and file.body[1..4] == "PNG".bytes
  expect file.body.be32(16) == 4500 and file.body.be32(20) == 3375
}

test "the saved picture is the whole engraved plate, whatever the screen is showing" {
  set_time_limit(3m)
  tab = open_tab("/")
  tab.click("Watch it grow")
  tab.click("Pause")
  tab.click("Zoom in")
  tab.type("Cap width", "77")
  saved = Picture(save(tab).body)
  expect rust_grains(saved.colors_at(round_the_print())) > 10

  // It matches the plate at rest, along lines through the name, the caps, the stems, the studies
  // and the description.
  lines = [100.0, 280.0, 500.0, 850.0, 1126.0]
  walk = on_pixels(lines.flat_map(y => sweep(150, t => point(1.0 + 1598.0 * t, y))))
  tab.click("The plate")
  wait(1s)
  tab.set_printing(true)
  expect saved.colors_at(walk) == colors_at(tab, walk)
}

// A test's browser never closes its print dialog, so the canvas stays as it was sent to the
// printer.
test "Print waits for the engraving of a dial that has just moved" {
  set_time_limit(2m)
  tab = open_tab("/")

  // On a coarser screen, the pixels round the print would overlap its rays.
  tab.resize(1280, 800, pixel_ratio: 3.0)
  tab.type("Cap width", "77")
  expect pixels(tab) < 4500 and rust_grains(colors_at(tab, round_the_print())) == 0
  tab.click("Print")
  wait(1s)
  expect pixels(tab) == 4500 and rust_grains(colors_at(tab, round_the_print())) > 10
}

test "Print stops the growth, and prints that moment engraved" {
  set_time_limit(2m)
  tab = open_tab("/")
  tab.set_frame_rate(4)
  tab.click("Watch it grow")
  wait(3s)
  moment = tab.value("Age")

  // This runs down the mushroom's shaded side, and then across its gills.
  walk = on_pixels(
    sweep(100, t => point(460.0, 300.0 + 600.0 * t))
      + sweep(50, t => point(1000.0 + 340.0 * t, 520.0))
  )
  tab.set_printing(true)
  washed = colors_at(tab, walk)
  tab.set_printing(false)
  tab.click("Print")
  wait(1s)
  expect pixels(tab) == 4500 and tab.is_visible("Play") and tab.value("Age") == moment

  at_rest = open_tab("/")
  at_rest.click("Watch it grow")
  at_rest.type("Age", moment)
  wait(1s)
  at_rest.set_printing(true)
  printed = colors_at(tab, walk)
  expect printed == colors_at(at_rest, walk) and printed != washed
}

test "a link that's copied straight after a change gives a friend the same mushroom" {
  tab = open_tab("/")
  tab.type("Cap width", "77")
  tab.click("Copy link")
  expect tab.has_text(css(".toast"), "copied")
  copied = tab.copied() else panic("nothing was copied")
  expect copied.starts_with("http") and copied.ends_with(tab.address())
  friend = open_tab(tab.address(), browser: "friend")
  expect friend.value("Cap width") == "77"
  expect friend.name_of(css("canvas")) == tab.name_of(css("canvas"))
}
