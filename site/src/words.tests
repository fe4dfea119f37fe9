import ./samples { coded, scarlet }
import ./specimen { grow }

expect roman(27) == "XXVII" and roman(409) == "CDIX" and roman(994) == "CMXCIV"

test "the name follows the mushroom's looks, until it's given one" {
  var design = Design()
  expect name(design) == "Nusquamita glaucovelata"
  design.has_veil = false
  design.pigment = :saffron
  design.turn(:crown, -80)
  design.name = "  "
  expect name(design) == "Nusquamocybe croceocyathea"
  design.name = " Moon cup "
  expect name(design) == "Moon cup"
}

test "the description gives the dials' settings" {
  var design = Design()
  expect description(design)
    == "Cap 110 mm, verdigris, domed, patched with veil. "
      + "Stem 115 × 16 mm, bulbous, ringed. Gills attached, at most 4.0 mm apart. Spores rust."
  design.has_veil = false
  design.has_ring = false
  design.turn(:crown, -80)
  design.turn(:gill_spacing, 25)
  design.turn(:gill_reach, 0)
  expect description(design)
    == "Cap 110 mm, verdigris, funneled. "
      + "Stem 115 × 16 mm, bulbous. Gills free, at most 2.5 mm apart. Spores rust."
}

test "a sunken crown has the word that its cut section earns" {
  (dome, crown, shape) = each(
    (100, -20, "bell-shaped"),
    (45, -20, "domed"),
    (100, -45, "domed"),
    (100, -60, "dished"),
    (45, -45, "dished"),
    (45, -60, "funneled"),
    (45, 20, "domed"),
  )
  var design = coded(scarlet)
  design.turn(:dome, dome)
  design.turn(:crown, crown)
  expect sentences(design)[0] == "Cap 110 mm, scarlet, {shape}, patched with veil."
  expect summary(grow(design)).contains(" scarlet, {shape}, ")
}

test "a bell with a sunken crown keeps its Latin name and its dials' readings" {
  design = coded("27_scarlet_rust_veil_ring_110_100_-20_35_115_16_55_25_40_20_45")
  expect latin_name(design) == "Nusquamita rubrocampanula"
  expect (say(design, :dome), say(design, :crown)) == ("bell-shaped", "dished")
}

test "a scale is stated as a fraction of life size, with its paper" {
  scales =
    [Fraction { parts: 3, of: 4 }] + [1, 2, 3, 4, 5, 6, 7].map(of => Fraction { parts: 1, of })
  expect scales.map(scale => statement(scale, :a4).replace(" life size on A4", ""))
    == ["¾", "Life size on A4", "½", "⅓", "¼", "⅕", "⅙", "1/7"]
}
