import ./samples { Settings, dialed, every_sheet }

const usual = "27_verdigris_rust_veil_ring_110_45_20_35_115_16_55_25_40_20_45"

// Links that people have kept depend on this order.
expect code(Design()) == usual and read(usual, "") == Design()

test "every design is read back from its code" (
  settings: Settings,
  number: PlateNumber,
  pigment: Pigment,
  spores: Spores,
  has_veil: Bool,
  has_ring: Bool,
) {
  var design = dialed(settings, number: number)
  design.pigment = pigment
  design.spores = spores
  design.has_veil = has_veil
  design.has_ring = has_ring
  design.name = "Elf"
  expect read(code(design), "Elf") == design
}

// A link keeps the longest name that its field takes, in any script.
expect read(usual, "茸".repeat(60))?.name == "茸".repeat(60)

test "a damaged code is refused" {
  (good, bad) = each(
    ("27_", "0_"),
    ("rust", "dust"),
    ("veil", "vale"),
    ("110", "161"),
    ("_20_45", "_20"),
    ("_40_", "_0_"),
    ("55", ""),
  )
  expect read(usual.replace(good, bad), "") is none
}

test "every sheet is read back from its code" {
  expect every_sheet().size == 192
  for sheet in every_sheet() { expect read_sheet(sheet_code(sheet)) == sheet }
}

// Links that people have kept depend on these words.
expect Paper.all.map(paper => paper.name).join(" ")
  == "classic a4 a3 a2 letter in8x10 in11x14 in16x20"

expect read_sheet("classic_wide_tinted_fit") == Sheet {}

expect read_sheet("a4_upright_white_life")
  == Sheet { paper: :a4, way_up: :upright, ground: :white, wants_life_size: true }

test "a link's margin is in millimeters, and is 10 if it names none" {
  (ending, millimeters) = each(("", 10), ("_10", 10), ("_20", 20), ("_30", 30))
  expect read_sheet("a3_wide_white_fit{ending}")?.margin.millimeters == millimeters
}

test "a damaged margin is a damaged sheet" {
  ending = each(
    "_3",
    "_0",
    "_15",
    "_40",
    "_030",
    "_+30",
    "_30mm",
    "_30_",
    "__30",
    "_30_10",
    "_10_30",
    "30",
  )
  expect read_sheet("a3_wide_white_fit{ending}") is none
}

test "a damaged sheet is refused" {
  text = each(
    "",
    "a4",
    "a5_wide_white_fit",
    "a4_tall_white_fit",
    "a4_wide_pink_fit",
    "a4_wide_white_li",
    "a4_wide_white_fit_",
  )
  expect read_sheet(text) is none
}
