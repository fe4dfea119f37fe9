// Everything that a person chooses about a mushroom. The same design always grows the same one.
import colors { Color, rgb }

// Lengths are in millimeters, but for the gill spacing, which is in tenths of one. The other dials
// are percentages.
pub table Dial | label: Str     | low: Int | high: Int | usual: Int {
  cap_width    | "Cap width"    | 50       | 160       | 110
  dome         | "Dome"         | 0        | 100       | 45
  crown        | "Crown"        | -100     | 100       | 20
  waves        | "Wavy edge"    | 0        | 100       | 35
  stem_height  | "Stem height"  | 50       | 200       | 115
  stem_width   | "Stem width"   | 6        | 30        | 16
  foot         | "Foot"         | -50      | 100       | 55
  lean         | "Lean"         | -100     | 100       | 25
  gill_spacing | "Gill spacing" | 20       | 80        | 40
  gill_reach   | "At the stem"  | 0        | 100       | 20
  patch_size   | "Patch size"   | 0        | 100       | 45
}

pub table Pigment | label: Str  | latin: Str | color: Color {
  scarlet         | "Scarlet"   | "rubro"    | rgb(200, 56, 36)
  saffron         | "Saffron"   | "croceo"   | rgb(230, 158, 40)
  chestnut        | "Chestnut"  | "castaneo" | rgb(142, 84, 48)
  olive           | "Olive"     | "olivaceo" | rgb(134, 138, 64)
  verdigris       | "Verdigris" | "glauco"   | rgb(56, 142, 132)
  indigo          | "Indigo"    | "cyaneo"   | rgb(70, 96, 160)
  plum            | "Plum"      | "violaceo" | rgb(128, 66, 122)
  rose            | "Rose"      | "roseo"    | rgb(218, 122, 128)
  ivory           | "Ivory"     | "albo"     | rgb(228, 212, 176)
}

pub table Spores | label: Str | is_pale: Bool | color: Color {
  white          | "White"    | true          | rgb(248, 243, 226)
  pink           | "Pink"     | true          | rgb(234, 172, 154)
  gold           | "Gold"     | true          | rgb(230, 188, 98)
  green          | "Green"    | false         | rgb(92, 116, 76)
  rust           | "Rust"     | false         | rgb(152, 78, 32)
  purple         | "Purple"   | false         | rgb(84, 48, 76)
  black          | "Black"    | false         | rgb(38, 32, 32)
}

// It numbers the plate, and seeds all that's left to chance.
pub type PlateNumber = Int where 1 <= it <= 999

pub type Design {
  settings: List<Int>,
  pub pigment: Pigment,
  pub spores: Spores,
  pub has_veil: Bool,
  pub has_ring: Bool,
  pub number: PlateNumber,
  pub name: Text = "",
}
  claim @settings.size == Dial.all.size
  claim every dial: Dial { dial.low <= @settings[Int(dial)] <= dial.high }

pub fn Design.new() -> Design {
  Design {
    settings: Dial.all.map(dial => dial.usual),
    pigment: :verdigris,
    spores: :rust,
    has_veil: true,
    has_ring: true,
    number: 27,
  }
}

pub fn Design.get(self, dial: Dial) -> Int {
  claim dial.low <= result <= dial.high

  @settings[Int(dial)]
}

// A percentage dial's setting, where 1.0 is 100%.
pub fn Design.share(self, dial: Dial) -> F64 { F64(@get(dial)) / 100.0 }

// A dial stops at its ends.
pub fn Design.turn(edit self, dial: Dial, setting: Int) {
  claim if dial.low <= setting <= dial.high { @get(dial) == setting }
  claim every other: Dial { other == dial or @get(other) == (old self).get(other) }

  @settings[Int(dial)] = setting.clamp(dial.low, dial.high)
}
