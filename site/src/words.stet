// Names a mushroom and describes it, as a field guide would.
import ./cap_shape { crown_at, dome_at, edge_at }
import ./design { Design, Dial, PlateNumber }
import ./life_size { Fraction }
import ./sheet { Margin, Paper }
import ./specimen { Age, Specimen, Spread, age_reached }
import ./spore_print { rays }

const roots: List<Text> = [
  "Somniol", "Vesperul", "Susurr", "Crepuscul", "Numquam", "Fabellin", "Nusquam",
]

// The name that its maker gave it, or else a Latin one that suits its looks.
pub fn name(design: Design) -> Text {
  if design.name.is_blank() { latin_name(design) } else { design.name.trim() }
}

pub fn latin_name(design: Design) -> Text {
  root = roots[design.number % roots.size]
  "{root}{genus_ending(design.has_veil, design.get(:crown))} {design.pigment.latin}{feature(design)}"
}

// These settings of Crown are the name's own, and not those where its reading changes.
table genus_ending(has_veil: Bool, crown: Int) -> Str {
  true  | _          => "ita"
  false | -100..=-30 => "ocybe"
  false | 40..=100   => "ella"
  _     | _          => "aria"
}

// A peak earns a place in the name only from this setting of Crown.
const striking_peak = 60

// The Latin for what's most striking about it.
fn feature(design: Design) -> Text {
  if crown_at(design.get(:crown)) == :funneled { return "cyathea" }
  if dome_at(design.get(:dome)) == :bell { return "campanula" }
  if edge_at(design.get(:waves)) == :frilled { return "undulata" }
  if design.get(:crown) >= striking_peak { return "umbonata" }
  if design.get(:stem_height) >= 14 * design.get(:stem_width) { return "gracilis" }
  if design.has_veil { "velata" } else { "pileata" }
}

// What's shown beside a dial, which goes by its setting alone. The description uses these for the
// sizes, the foot and the gills, so those have to fit its sentences.
pub fn reading(dial: Dial, setting: Int) -> Text {
  match dial {
    :cap_width | :stem_height | :stem_width => "{setting} mm"
    :gill_spacing => "{setting / 10}.{setting % 10} mm"
    :dome => dome_at(setting).word
    :crown => crown_at(setting).name
    :waves => edge_at(setting).name
    :foot => foot_word(setting)
    :lean => lean_word(setting)
    :gill_reach => gill_reach_word(setting)
    :patch_size => patch_size_word(setting)
  }
}

table foot_word(setting: Int) -> Str {
  -50..=-20 => "tapering"
  -19..=29  => "plain"
  _         => "bulbous"
}

table lean_word(setting: Int) -> Str {
  -100..=-15 => "left"
  -14..=14   => "upright"
  _          => "right"
}

table gill_reach_word(setting: Int) -> Str {
  0..=9   => "free"
  10..=39 => "attached"
  _       => "running down"
}

table patch_size_word(setting: Int) -> Str {
  0..=33  => "small"
  34..=66 => "medium"
  _       => "large"
}

fn description(design: Design) -> Text { sentences(design).join(" ") }

pub fn sentences(design: Design) -> List<Text> {
  veil = if design.has_veil { ", patched with veil" } else { "" }
  ring = if design.has_ring { ", ringed" } else { "" }
  [
    "Cap {say(design, :cap_width)}, {design.pigment.name}, {cap_shape.described(design)}{veil}.",
    "Stem {design.get(:stem_height)} × {say(design, :stem_width)}, {say(design, :foot)}{ring}.",
    "Gills {say(design, :gill_reach)}, at most {say(design, :gill_spacing)} apart.",
    "Spores {design.spores.name}.",
  ]
}

// What the plate shows, for someone who can't see it.
pub fn summary(specimen: Specimen) -> Text {
  counts = Age.all.map(age => "{specimen.at(age).gills.size}").join(", ")
  "A plate of {name(specimen.design)}. {description(specimen.design)} "
    + "Its five ages have {counts} gills, and its spore print has {rays(specimen).size} rays."
}

// The same for one moment of its growth.
pub fn moment(specimen: Specimen, spread: Spread) -> Text {
  count = specimen.partway(spread).gills.size
  "{name(specimen.design)} as it grows. {age_reached(spread).label}, with {count} gills."
}

fn say(design: Design, dial: Dial) -> Text { reading(dial, design.get(dial)) }

pub fn statement(scale: Fraction, paper: Paper) -> Text {
  if scale == life_size.whole { return "Life size on {paper.label}" }
  glyph = if scale.parts == 3 { some("¾") } else { ["½", "⅓", "¼", "⅕", "⅙"].get(scale.of - 2) }
  fraction = glyph else "1/{scale.of}"
  "{fraction} life size on {paper.label}"
}

// What to say of a plate that's reduced, given the smallest paper that would hold it life size.
pub fn advice(smallest: Paper?, margin: Margin) -> Text {
  how = if margin == :narrow { "this way up" } else { "this way up, with this margin" }
  match smallest {
    some(paper) => "{paper.label} is the smallest paper that holds it life size {how}."
    none => "No paper holds it life size {how}."
  }
}

pub fn roman(number: PlateNumber) -> Text {
  hundreds = ["", "C", "CC", "CCC", "CD", "D", "DC", "DCC", "DCCC", "CM"]
  tens = ["", "X", "XX", "XXX", "XL", "L", "LX", "LXX", "LXXX", "XC"]
  ones = ["", "I", "II", "III", "IV", "V", "VI", "VII", "VIII", "IX"]
  "{hundreds[number / 100]}{tens[number / 10 % 10]}{ones[number % 10]}"
}
