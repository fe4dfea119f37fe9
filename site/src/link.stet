// Short codes for the page's address, such as "27_plum_rust_veil_ring_110_45_…" for a design and
// "a4_upright_white_life_30" for a sheet.
import ./design { Design, Dial, Pigment, PlateNumber, Spores }
import ./sheet { Ground, Margin, Paper, Sheet, WayUp }

// This is room for the 60 characters that the name's field takes.
const longest_name_bytes = 240

// The name isn't in the code, since it can be any text.
pub fn code(design: Design) -> Text {
  veil = if design.has_veil { "veil" } else { "no" }
  ring = if design.has_ring { "ring" } else { "no" }
  settings = Dial.all.map(dial => "{design.get(dial)}").join("_")
  "{design.number}_{design.pigment.name}_{design.spores.name}_{veil}_{ring}_{settings}"
}

// This is none unless `text` is just what `code` gives for some design.
pub fn read(text: Str, name: Str) -> Design? {
  parts = text.split('_').list()
  if parts.size != 5 + Dial.all.size { return none }

  var design = Design()
  design.number = try PlateNumber.of(try parts[0].to_int())
  design.pigment = try Pigment.from_name(parts[1])
  design.spores = try Spores.from_name(parts[2])
  design.has_veil = parts[3] == "veil"
  design.has_ring = parts[4] == "ring"
  design.name = name.first_bytes(longest_name_bytes)
  for i, dial in Dial.all { design.turn(dial, try parts[5 + i].to_int()) }
  if code(design) == text { design } else { none }
}

// The narrow margin is left out, as it is in links from before there was a choice.
pub fn sheet_code(sheet: Sheet) -> Text {
  scale = if sheet.wants_life_size { "life" } else { "fit" }
  margin = if sheet.margin == :narrow { "" } else { "_{sheet.margin.millimeters}" }
  "{sheet.paper.name}_{sheet.way_up.name}_{sheet.ground.name}_{scale}{margin}"
}

// This is none unless `text` is what `sheet_code` gives for some sheet. It may also spell out the
// narrow margin, as someone who edits a link would.
pub fn read_sheet(text: Str) -> Sheet? {
  [paper, way_up, ground, scale, ..] = text.split('_').list() else return none
  sheet = Sheet {
    paper: try Paper.from_name(paper),
    margin: Margin.all.first_where(it => text.ends_with("_{it.millimeters}")) else Margin.narrow,
    way_up: try WayUp.from_name(way_up),
    ground: try Ground.from_name(ground),
    wants_life_size: scale == "life",
  }

  written = sheet_code(sheet)
  if text == written or (sheet.margin == :narrow and text == "{written}_10") { sheet } else { none }
}
