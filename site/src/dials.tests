import test_tabs { css, open_tab }
import ./looking { scarlet_at }
import ./plane { point, sweep }

with test_tabs

test "each dial shows its own setting, and the plate follows" {
  set_time_limit(2m)
  tab = open_tab("/")
  settings = [
    ("Cap width", 72), ("Dome", 90), ("Crown", 50), ("Wavy edge", 0), ("Stem height", 180),
    ("Stem width", 7), ("Foot", -40), ("Lean", -60), ("Gill spacing", 65), ("At the stem", 80),
    ("Patch size", 90),
  ]
  for (label, setting) in settings { tab.type(label, "{setting}") }
  tab.click("Plum cap")
  tab.click("Gold spores")
  tab.click("Stem ring")
  expect tab.texts(css(".reading")).join(", ")
    == "72 mm, bell-shaped, peaked, even, 180 mm, 7 mm, tapering, left, 6.5 mm, running down, large"
  expect tab.name_of(css("canvas")).starts_with(
    "A plate of Nusquamita violaceocampanula. Cap 72 mm, plum, bell-shaped, patched with veil. "
      + "Stem 180 × 7 mm, tapering. Gills running down, at most 6.5 mm apart. Spores gold."
  )
}

test "without a veil there are no patches to size" {
  tab = open_tab("/")
  expect tab.is_enabled("Patch size")
  tab.click("Over the young cap")
  expect tab.is_disabled("Patch size")
  expect tab.name_of(css("canvas")).contains("verdigris, domed. Stem")
}

test "a name of her own replaces the Latin one, until she clears it" {
  tab = open_tab("/")
  tab.type("Name", "Elf")
  expect tab.name_of(css("canvas")).starts_with("A plate of Elf.")
  tab.type("Name", " ")
  expect tab.name_of(css("canvas")).starts_with("A plate of Nusquamita glaucovelata.")
}

test "the veil hides the button's color, and lets more through as it tears" {
  // Each is 21 points along a line across a cap.
  button = sweep(20, t => point(165.0 + 45.0 * t, 515.0))
  opening = sweep(20, t => point(550.0 + 130.0 * t, 285.0))
  tab = open_tab("/")
  tab.click("Scarlet cap")
  expect scarlet_at(tab, button, shade: :well_lit) == 0
  expect 5 < scarlet_at(tab, opening, shade: :well_lit) < 19
  tab.click("Over the young cap")
  expect scarlet_at(tab, button, shade: :well_lit) == 21
  expect scarlet_at(tab, opening, shade: :well_lit) == 21
}
