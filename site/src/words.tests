expect roman(27) == "XXVII" and roman(409) == "CDIX" and roman(994) == "CMXCIV"

test "the name follows the mushroom's looks, until it's given one" {
  var design = Design()
  expect name(design) == "Nusquamita glaucovelata"
  design.has_veil = false
  design.pigment = :saffron
  design.turn(:crown, -80)
  design.name = "  "
  expect name(design) == "Nusquamocybe croceocyathea"
  design.name = " Moon cup "
  expect name(design) == "Moon cup"
}

test "the description gives the dials' settings" {
  var design = Design()
  expect description(design)
    == "Cap 110 mm, verdigris, domed, patched with veil. "
      + "Stem 115 × 16 mm, bulbous, ringed. Gills attached, at most 4.0 mm apart. Spores rust."
  design.has_veil = false
  design.has_ring = false
  design.turn(:crown, -80)
  design.turn(:gill_spacing, 25)
  design.turn(:gill_reach, 0)
  expect description(design)
    == "Cap 110 mm, verdigris, funneled. "
      + "Stem 115 × 16 mm, bulbous. Gills free, at most 2.5 mm apart. Spores rust."
}

test "a scale is stated as a fraction of life size, with its paper" {
  scales =
    [Fraction { parts: 3, of: 4 }] + [1, 2, 3, 4, 5, 6, 7].map(of => Fraction { parts: 1, of })
  expect scales.map(scale => statement(scale, :a4).replace(" life size on A4", ""))
    == ["¾", "Life size on A4", "½", "⅓", "¼", "⅕", "⅙", "1/7"]
}
