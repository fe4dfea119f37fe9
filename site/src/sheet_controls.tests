import test_tabs { BrowserTab, TestColor, css, open_tab, wait }
import ./classic
import ./looking { colors_at, white }
import ./plane { point, sweep }
import ./samples { scarlet }

with test_tabs

// How many of 101 points along the top edge, from corner to corner, are pure white.
fn white_along_top(tab: BrowserTab) -> Int {
  colors_at(tab, sweep(100, t => point(2.0 + 1596.0 * t, 2.0))).count(color => color == white)
}

fn choices(tab: BrowserTab) -> Text {
  chosen =
    ["Wide", "Upright", "Tinted", "White", "Life size"].filter(label => tab.is_checked(label))
  "{tab.value("Paper")} {chosen.join(" ")}"
}

// What the plate's description says after the count of its rays.
fn statement(tab: BrowserTab) -> Text {
  tab.name_of(css("canvas")).cut_text("rays.").1?.trim() else panic("no rays")
}

// What the Margin field reads.
fn margin(tab: BrowserTab) -> Text {
  tab.texts(css("#margin option[value={tab.value("Margin")}]")).join("")
}

// The colors along lines through the picture, from one side to the other.
fn glance(tab: BrowserTab) -> List<TestColor> {
  wait(1s)
  colors_at(tab, [90.0, 400.0, 850.0].flat_map(y => sweep(100, t => point(2.0 + 1596.0 * t, y))))
}

fn note(tab: BrowserTab) -> Text { tab.texts(css(".sheet small")).join("") }

test "a white ground is pure white, in Watch it grow too, and pale spores keep their card" {
  set_time_limit(2m)
  tab = open_tab("/")
  expect tab.is_checked("Tinted") and white_along_top(tab) == 0
  tab.click("White spores")
  tab.click("White")
  expect white_along_top(tab) == 101 and colors_at(tab, [classic.print_middle])[0].r == 40
  tab.click("Watch it grow")
  expect white_along_top(tab) == 101
  tab.click("Undo")
  expect tab.is_checked("White spores") and white_along_top(tab) == 0
}

test "the address has a sheet and a name only when she has chosen them" {
  set_time_limit(2m)
  tab = open_tab("/?plate={scarlet}")
  tab.click("White")
  expect tab.address() == "/?plate={scarlet}&sheet=classic_wide_white_fit"
  tab.type("Name", "Elf")
  expect tab.address() == "/?plate={scarlet}&sheet=classic_wide_white_fit&name=Elf"
  tab.reload()
  tab.click("Tinted")
  expect tab.address() == "/?plate={scarlet}&name=Elf" and tab.count(css(".toast")) == 0
}

test "a link with only its sheet damaged opens its mushroom on the usual sheet, and says so" {
  tab = open_tab("/?plate={scarlet}&sheet=a4_upright_white_li&name=Elf")
  expect tab.has_text(css(".toast"), "sheet is damaged") and tab.count(css(".toast")) == 1
  expect tab.is_checked("Scarlet cap") and tab.value("Name") == "Elf"
  expect choices(tab) == "classic Wide Tinted"
}

test "a link with a damaged mushroom keeps a sound sheet, and has one warning either way" {
  (sheet, chosen, width) = each(
    ("a3_upright_white_life_20", "a3 Upright White Life size", "20 mm"),
    ("a3_upright_wh", "classic Wide Tinted", "10 mm"),
  )
  tab = open_tab("/?plate=27_plum&sheet={sheet}")
  expect tab.name_of(css("canvas")).starts_with("A plate of Nusquamita glaucovelata.")
  expect choices(tab) == chosen and margin(tab) == width
  expect tab.count(css(".toast")) == 1
  expect tab.is_visible("That link is damaged, so here is a mushroom to start from.")
}

test "a link with no sheet is Classic, Wide and Tinted, and each choice is one Undo step" {
  set_time_limit(3m)
  tab = open_tab("/?plate={scarlet}")
  expect choices(tab) == "classic Wide Tinted" and tab.is_disabled("Life size")
  tab.type("Paper", "A3")
  for choice in ["Upright", "White", "Life size"] { tab.click(choice) }
  for expected in [
    "a3 Upright White Life size",
    "a3 Upright White",
    "a3 Upright Tinted",
    "a3 Wide Tinted",
  ] {
    expect choices(tab) == expected
    expect tab.name_of(css("canvas"))
      .contains("36, 54, 83, 106, 125 gills, and its spore print has 125 rays")
    tab.press_in("Paper", "ctrl+z")
  }

  expect choices(tab) == "classic Wide Tinted" and tab.is_disabled("Undo")
}

test "a reduced plate has a note that names the paper for life size, or says there's none" {
  set_time_limit(3m)
  tab = open_tab("/?plate={scarlet}&sheet=a2_wide_tinted_life")
  expect statement(tab) == "Life size on A2." and note(tab) == ""
  tab.type("Paper", "A4")
  expect statement(tab) == "½ life size on A4."
  expect note(tab) == "16 × 20 in is the smallest paper that holds it life size this way up."
  tab.type("Paper", "16 × 20 in")
  expect statement(tab) == "Life size on 16 × 20 in." and note(tab) == ""
  tab.visit("/?plate={samples.huge}&sheet=in8x10_upright_white_life")
  expect note(tab) == "No paper holds it life size this way up."
  tab.click("Life size")
  expect statement(tab) == "" and note(tab) == ""
}

test "the sheet stays through Find another, Classic and Undo, a reload and a copied link" {
  set_time_limit(3m)
  tab = open_tab("/?plate={scarlet}")
  tab.type("Paper", "A2")
  tab.click("Life size")
  hers = tab.name_of(css("canvas"))
  tab.click("Find another")
  expect choices(tab) == "a2 Wide Tinted Life size" and tab.name_of(css("canvas")) != hers
  tab.click("Undo")
  expect choices(tab) == "a2 Wide Tinted Life size" and tab.name_of(css("canvas")) == hers
  tab.type("Paper", "Classic")
  expect tab.is_disabled("Life size") and tab.is_checked("Life size")
  expect statement(tab) == "" and note(tab) == ""
  tab.click("Undo")
  expect statement(tab) == "Life size on A2."
  tab.reload()
  expect tab.name_of(css("canvas")) == hers
  tab.click("Copy link")
  expect tab.copied()?.ends_with(tab.address()) == true
  expect open_tab(tab.address(), browser: "friend").name_of(css("canvas")) == hers
}

test "a fresh page and a link that names no margin have 10 mm, with no warning" {
  tab = open_tab(each("/", "/?plate={scarlet}", "/?plate={scarlet}&sheet=a3_wide_white_fit"))
  expect margin(tab) == "10 mm" and tab.count(css(".toast")) == 0
  expect tab.texts(css("#margin option")) == ["10 mm", "20 mm", "30 mm"]
}

test "a link with a damaged margin opens its mushroom on the usual sheet, and says so" {
  tab = open_tab("/?plate={scarlet}&sheet=a3_wide_white_fit_3")
  expect tab.has_text(css(".toast"), "sheet is damaged") and tab.is_checked("Scarlet cap")
  expect choices(tab) == "classic Wide Tinted" and margin(tab) == "10 mm"
}

test "a margin is one Undo step, and stays through Find another, a reload and a copied link" {
  set_time_limit(3m)
  kept = "/?plate={scarlet}&sheet=a3_wide_white_fit"
  tab = open_tab(kept)
  hers = tab.name_of(css("canvas"))
  tab.type("Margin", "30 mm")
  tab.click("Find another")
  expect margin(tab) == "30 mm" and tab.name_of(css("canvas")) != hers
  tab.click("Undo")
  expect margin(tab) == "30 mm" and tab.name_of(css("canvas")) == hers
  tab.click("Undo")
  expect margin(tab) == "10 mm" and tab.address() == kept and tab.is_disabled("Undo")
  tab.click("Redo")
  expect margin(tab) == "30 mm" and tab.address() == "{kept}_30"
  tab.reload()
  expect margin(tab) == "30 mm"
  tab.click("Copy link")
  expect tab.copied()?.ends_with(tab.address()) == true
  expect margin(open_tab(tab.address(), browser: "friend")) == "30 mm"
}

test "the plate on screen follows the margin, but Classic and Watch it grow don't" {
  set_time_limit(3m)
  classic = glance(open_tab("/?plate={scarlet}&sheet=classic_wide_white_fit"))
  tab = open_tab("/?plate={scarlet}&sheet=a3_wide_white_fit")
  at_10 = glance(tab)
  tab.type("Margin", "30 mm")
  at_30 = glance(tab)

  // The first line is 24 mm from the top, and runs through the name's letters at 10 mm.
  expect at_30[..101].all(color => color == white)
    and at_10[..101].count(color => color != white) > 5
  tab.type("Paper", "Classic")
  expect tab.is_disabled("Margin") and margin(tab) == "30 mm" and glance(tab) == classic
  tab.type("Paper", "A3")
  expect not tab.is_disabled("Margin") and glance(tab) == at_30
  tab.click("Watch it grow")
  tab.type("Age", "600")
  growing = glance(tab)
  tab.type("Margin", "10 mm")
  expect glance(tab) == growing
}

test "a wider margin may step the stated scale down, and the note allows for it" {
  set_time_limit(3m)
  tab = open_tab("/?plate={scarlet}&sheet=in16x20_wide_white_life")
  tab.type("Margin", "20 mm")
  expect statement(tab) == "Life size on 16 × 20 in." and note(tab) == ""
  tab.type("Margin", "30 mm")
  expect statement(tab) == "¾ life size on 16 × 20 in."
  expect note(tab)
    == "A2 is the smallest paper that holds it life size this way up, with this margin."
  tab.type("Paper", "A2")
  expect statement(tab) == "Life size on A2." and note(tab) == ""
  tab.click("Upright")
  expect note(tab) == "No paper holds it life size this way up, with this margin."
}
