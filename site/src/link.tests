import ./samples { Settings, dialed }

const usual = "27_verdigris_rust_veil_ring_110_45_20_35_115_16_55_25_40_20_45"

// Links that people have kept depend on this order.
expect code(Design()) == usual and read(usual, "") == Design()

test "every design is read back from its code" (
  settings: Settings,
  number: PlateNumber,
  pigment: Pigment,
  spores: Spores,
  has_veil: Bool,
  has_ring: Bool,
) {
  var design = dialed(settings, number: number)
  design.pigment = pigment
  design.spores = spores
  design.has_veil = has_veil
  design.has_ring = has_ring
  design.name = "Elf"
  expect read(code(design), "Elf") == design
}

// A link keeps the longest name that its field takes, in any script.
expect read(usual, "茸".repeat(60))?.name == "茸".repeat(60)

test "a damaged code is refused" {
  (good, bad) = each(
    ("27_", "0_"),
    ("rust", "dust"),
    ("veil", "vale"),
    ("110", "161"),
    ("_20_45", "_20"),
    ("_40_", "_0_"),
    ("55", ""),
  )
  expect read(usual.replace(good, bad), "") is none
}
