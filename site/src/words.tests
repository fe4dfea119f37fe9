import ./figures/section
import ./plane { Outline, Point }
import ./samples { coded, scarlet, seeded }
import ./specimen { grow }

expect roman(27) == "XXVII" and roman(409) == "CDIX" and roman(994) == "CMXCIV"

test "the name follows the mushroom's looks, until it's given one" {
  var design = Design()
  expect name(design) == "Nusquamita glaucovelata"
  design.has_veil = false
  design.pigment = :saffron
  design.turn(:crown, -80)
  design.name = "  "
  expect name(design) == "Nusquamocybe croceocyathea"
  design.name = " Moon cup "
  expect name(design) == "Moon cup"
}

test "the Latin name changes just where a feature begins" {
  (settings, expected) = each<(List<(Dial, Int)>, Str)>(
    ([(:crown, -30)], "Nusquamocybe rubropileata"),
    ([(:crown, -29)], "Nusquamaria rubropileata"),
    ([(:crown, 39)], "Nusquamaria rubropileata"),
    ([(:crown, 40)], "Nusquamella rubropileata"),
    ([(:crown, 60)], "Nusquamella rubroumbonata"),
    ([(:crown, 60), (:waves, 70)], "Nusquamella rubroundulata"),
    ([(:stem_height, 112), (:stem_width, 8)], "Nusquamaria rubrogracilis"),
    ([(:stem_height, 111), (:stem_width, 8)], "Nusquamaria rubropileata"),
  )
  var design = coded(scarlet)
  design.has_veil = false
  for (dial, setting) in settings { design.turn(dial, setting) }
  expect name(design) == expected
}

// Each of a dial's readings, after the lowest setting that has it.
fn readings(dial: Dial) -> Text {
  var found = List<Text>()
  for setting in dial.low..=dial.high {
    if setting == dial.low or reading(dial, setting) != reading(dial, setting - 1) {
      found.push("{setting} {reading(dial, setting)}")
    }
  }

  found.join(", ")
}

test "the reading beside a dial changes at just these settings" {
  expect readings(:dome) == "0 flat, 20 domed, 75 bell-shaped"
  expect readings(:crown) == "-100 funneled, -59 dished, -19 rounded, 30 peaked"
  expect readings(:waves) == "0 even, 25 wavy, 70 frilled"
  expect readings(:foot) == "-50 tapering, -19 plain, 30 bulbous"
  expect readings(:lean) == "-100 left, -14 upright, 15 right"
  expect readings(:gill_reach) == "0 free, 10 attached, 40 running down"
  expect readings(:patch_size) == "0 small, 34 medium, 67 large"
}

test "the description gives the dials' settings" {
  var design = Design()
  expect description(design)
    == "Cap 110 mm, verdigris, domed, patched with veil. "
      + "Stem 115 × 16 mm, bulbous, ringed. Gills attached, at most 4.0 mm apart. Spores rust."
  design.has_veil = false
  design.has_ring = false
  design.turn(:crown, -80)
  design.turn(:gill_spacing, 25)
  design.turn(:gill_reach, 0)
  expect description(design)
    == "Cap 110 mm, verdigris, funneled. "
      + "Stem 115 × 16 mm, bulbous. Gills free, at most 2.5 mm apart. Spores rust."
}

test "a sunken crown has the word that its cut section earns" {
  (dome, crown, shape) = each(
    (100, -20, "bell-shaped"),
    (45, -20, "domed"),
    (100, -45, "domed"),
    (100, -60, "dished"),
    (45, -45, "dished"),
    (45, -60, "funneled"),
    (45, 20, "domed"),
  )
  var design = coded(scarlet)
  design.turn(:dome, dome)
  design.turn(:crown, crown)
  expect sentences(design)[0] == "Cap 110 mm, scarlet, {shape}, patched with veil."
  expect summary(grow(design)).contains(" scarlet, {shape}, ")
}

test "a bell with a sunken crown keeps its Latin name and its dials' readings" {
  design = coded("27_scarlet_rust_veil_ring_110_100_-20_35_115_16_55_25_40_20_45")
  expect latin_name(design) == "Nusquamita rubrocampanula"
  expect (say(design, :dome), say(design, :crown)) == ("bell-shaped", "dished")
}

// Lays a ruler on the cut section as it's drawn. This gives its hollow and its height above the
// rim, each as a share of its width.
fn measure_section(design: Design) -> (F64, F64) {
  var flesh = Outline()
  for mark in section.draw(grow(design), Point.zero(), 4.0) {
    if mark is :fill(outlines, _) { flesh = outlines[0] }
  }

  rim = flesh.max_by(at => at.x) else panic("nothing is drawn")
  highest = flesh.min_by(at => at.y) else panic("nothing is drawn")
  middle = flesh.first_where(at => at.x == 0.0) else panic("the skin has no middle")
  ((middle.y - highest.y) / (2.0 * rim.x), (rim.y - highest.y) / (2.0 * rim.x))
}

// How high a section with Crown at 0 is, for its width.
fn drawn_height(dome: Int) -> F64 {
  var design = coded(scarlet)
  design.turn(:dome, dome)
  design.turn(:crown, 0)
  measure_section(design).1
}

fn expect_true_shape(design: Design, domed_from: F64, bell_from: F64) {
  shape = sentences(design)[0].replace(".", ",").split(',').list()[2].trim()
  (hollow, height) = measure_section(design)

  // Whatever the rule, she's never told of a hollow that isn't there.
  expect if shape == "dished" { hollow >= 0.01 }
  expect if shape == "funneled" { hollow >= 0.05 }

  expect shape
    == if design.get(:crown) > -20 {
      reading(:dome, design.get(:dome))
    } else if design.get(:crown) <= -60 and hollow >= 0.05 {
      "funneled"
    } else if hollow >= 0.01 {
      "dished"
    } else if height >= bell_from {
      "bell-shaped"
    } else if height >= domed_from {
      "domed"
    } else {
      "flat"
    }
}

test "at every Dome and every sunken Crown, the description agrees with the cut section" {
  set_time_limit(5m)
  (domed_from, bell_from) = (drawn_height(20), drawn_height(75))
  expect (96.84 * domed_from).is_near(15.3, 0.05) and (96.84 * bell_from).is_near(45.9, 0.05)
  var design = coded(samples.small)
  design.has_veil = false
  for dome in 0..=100 {
    for crown in -100..=-19 {
      design.turn(:dome, dome)
      design.turn(:crown, crown)
      expect_true_shape(design, domed_from, bell_from)
    }
  }
}

test "whatever the other dials, the description agrees with the cut section" (seed: u32) {
  set_time_limit(2m)
  expect_true_shape(seeded(seed), drawn_height(20), drawn_height(75))
}

test "a scale is stated as a fraction of life size, with its paper" {
  scales =
    [Fraction { parts: 3, of: 4 }] + [1, 2, 3, 4, 5, 6, 7].map(of => Fraction { parts: 1, of })
  expect scales.map(scale => statement(scale, :a4).replace(" life size on A4", ""))
    == ["¾", "Life size on A4", "½", "⅓", "¼", "⅕", "⅙", "1/7"]
}
