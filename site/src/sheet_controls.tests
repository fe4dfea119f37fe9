import test_tabs { BrowserTab, TestColor, css, open_tab, wait }
import ./looking { colors_at }
import ./plane { point, sweep }
import ./samples { scarlet }

with test_tabs

const white = TestColor { r: 255, g: 255, b: 255, a: 255 }

// How many of 101 points along the top edge, from corner to corner, are pure white.
fn white_along_top(tab: BrowserTab) -> Int {
  colors_at(tab, sweep(100, t => point(2.0 + 1596.0 * t, 2.0))).count(color => color == white)
}

test "a white ground is pure white, in Watch it grow too, and pale spores keep their card" {
  set_time_limit(2m)
  tab = open_tab("/")
  expect tab.is_checked("Tinted") and white_along_top(tab) == 0
  tab.click("White spores")
  tab.click("White")
  expect white_along_top(tab) == 101 and colors_at(tab, [point(1290.0, 868.0)])[0].r == 40
  tab.click("Watch it grow")
  expect white_along_top(tab) == 101
  tab.click("Undo")
  expect tab.is_checked("White spores") and white_along_top(tab) == 0
}

test "the address has a sheet and a name only when she has chosen them" {
  set_time_limit(2m)
  tab = open_tab("/?plate={scarlet}")
  tab.click("White")
  expect tab.address() == "/?plate={scarlet}&sheet=classic_wide_white_fit"
  tab.type("Name", "Elf")
  expect tab.address() == "/?plate={scarlet}&sheet=classic_wide_white_fit&name=Elf"
  tab.reload()
  tab.click("Tinted")
  expect tab.address() == "/?plate={scarlet}&name=Elf" and tab.count(css(".toast")) == 0
}

test "a link with only its sheet damaged opens its mushroom on the usual sheet, and says so" {
  tab = open_tab("/?plate={scarlet}&sheet=a4_upright_white_li&name=Elf")
  expect tab.has_text(css(".toast"), "sheet is damaged") and tab.count(css(".toast")) == 1
  expect tab.is_checked("Scarlet cap") and tab.value("Name") == "Elf"
  expect tab.is_checked("Tinted")
}
