// Names a mushroom and describes it, as a field guide would.
import ./design { Design, Dial, PlateNumber }
import ./figures/section
import ./life_size { Fraction }
import ./sheet { Margin, Paper }
import ./specimen { Age, Specimen, Spread, age_reached }
import ./spore_print { rays }

const roots: List<Text> = [
  "Somniol", "Vesperul", "Susurr", "Crepuscul", "Numquam", "Fabellin", "Nusquam",
]

// The name that its maker gave it, or else a Latin one that suits its looks.
pub fn name(design: Design) -> Text {
  if design.name.is_blank() { latin_name(design) } else { design.name.trim() }
}

pub fn latin_name(design: Design) -> Text {
  root = roots[design.number % roots.size]
  "{root}{genus_ending(design.has_veil, design.get(:crown))} {design.pigment.latin}{feature(design)}"
}

table genus_ending(has_veil: Bool, crown: Int) -> Str {
  true  | _          => "ita"
  false | -100..=-30 => "ocybe"
  false | 40..=100   => "ella"
  _     | _          => "aria"
}

// The Latin for what's most striking about it.
fn feature(design: Design) -> Text {
  if design.get(:crown) <= -60 { return "cyathea" }
  if design.get(:dome) >= 75 { return "campanula" }
  if design.get(:waves) >= 70 { return "undulata" }
  if design.get(:crown) >= 60 { return "umbonata" }
  if design.get(:stem_height) >= 14 * design.get(:stem_width) { return "gracilis" }
  if design.has_veil { "velata" } else { "pileata" }
}

// What a dial's setting means. A cap's or a stem's word has to fit the description too.
pub fn reading(dial: Dial, setting: Int) -> Text {
  match dial {
    :cap_width | :stem_height | :stem_width => "{setting} mm"
    :gill_spacing => "{setting / 10}.{setting % 10} mm"
    else => word(dial, setting)
  }
}

table word(dial: Dial, setting: Int) -> Str {
  :dome       | 0..=19     => "flat"
  :dome       | 20..=74    => "domed"
  :dome       | _          => "bell-shaped"
  :crown      | -100..=-60 => "funneled"
  :crown      | -59..=-20  => "dished"
  :crown      | -19..=29   => "rounded"
  :crown      | _          => "peaked"
  :waves      | 0..=24     => "even"
  :waves      | 25..=69    => "wavy"
  :waves      | _          => "frilled"
  :foot       | -50..=-20  => "tapering"
  :foot       | -19..=29   => "plain"
  :foot       | _          => "bulbous"
  :lean       | -100..=-15 => "left"
  :lean       | -14..=14   => "upright"
  :lean       | _          => "right"
  :gill_reach | 0..=9      => "free"
  :gill_reach | 10..=39    => "attached"
  :gill_reach | _          => "running down"
  _           | 0..=33     => "small"
  _           | 34..=66    => "medium"
  _           | _          => "large"
}

fn description(design: Design) -> Text { sentences(design).join(" ") }

pub fn sentences(design: Design) -> List<Text> {
  veil = if design.has_veil { ", patched with veil" } else { "" }
  ring = if design.has_ring { ", ringed" } else { "" }
  [
    "Cap {say(design, :cap_width)}, {design.pigment.name}, {cap_shape(design)}{veil}.",
    "Stem {design.get(:stem_height)} × {say(design, :stem_width)}, {say(design, :foot)}{ring}.",
    "Gills {say(design, :gill_reach)}, at most {say(design, :gill_spacing)} apart.",
    "Spores {design.spores.name}.",
  ]
}

// A sunken crown lowers the dome before it makes a hollow, so then the cut section decides.
fn cap_shape(design: Design) -> Text {
  crown = design.get(:crown)
  if crown > -20 { return say(design, :dome) }

  profile = section.profile(design)
  if crown <= -60 and profile.hollow >= 1.0 / 20.0 { return "funneled" }
  if profile.hollow >= 1.0 / 100.0 { return "dished" }

  // It takes the word of the highest Dome that it's as high as. Lower than them all, it's flat.
  domes = List.filled_by(Dial.dome.high, i => i + 1)
  word(:dome, domes.partition_point(dome => plain_height(dome) <= profile.height))
}

// How high the section of a cap with Crown at 0 is, for its width.
fn plain_height(dome: Int) -> F64 {
  var plain = Design()
  plain.turn(:dome, dome)
  plain.turn(:crown, 0)
  section.profile(plain).height
}

// What the plate shows, for someone who can't see it.
pub fn summary(specimen: Specimen) -> Text {
  counts = Age.all.map(age => "{specimen.at(age).gills.size}").join(", ")
  "A plate of {name(specimen.design)}. {description(specimen.design)} "
    + "Its five ages have {counts} gills, and its spore print has {rays(specimen).size} rays."
}

// The same for one moment of its growth.
pub fn moment(specimen: Specimen, spread: Spread) -> Text {
  count = specimen.partway(spread).gills.size
  "{name(specimen.design)} as it grows. {age_reached(spread).label}, with {count} gills."
}

fn say(design: Design, dial: Dial) -> Text { reading(dial, design.get(dial)) }

pub fn statement(scale: Fraction, paper: Paper) -> Text {
  if scale == life_size.whole { return "Life size on {paper.label}" }
  glyph = if scale.parts == 3 { some("¾") } else { ["½", "⅓", "¼", "⅕", "⅙"].get(scale.of - 2) }
  fraction = glyph else "1/{scale.of}"
  "{fraction} life size on {paper.label}"
}

// What to say of a plate that's reduced, given the smallest paper that would hold it life size.
pub fn advice(smallest: Paper?, margin: Margin) -> Text {
  how = if margin == :narrow { "this way up" } else { "this way up, with this margin" }
  match smallest {
    some(paper) => "{paper.label} is the smallest paper that holds it life size {how}."
    none => "No paper holds it life size {how}."
  }
}

pub fn roman(number: PlateNumber) -> Text {
  hundreds = ["", "C", "CC", "CCC", "CD", "D", "DC", "DCC", "DCCC", "CM"]
  tens = ["", "X", "XX", "XXX", "XL", "L", "LX", "LXX", "LXXX", "XC"]
  ones = ["", "I", "II", "III", "IV", "V", "VI", "VII", "VIII", "IX"]
  "{hundreds[number / 100]}{tens[number / 10 % 10]}{ones[number % 10]}"
}
