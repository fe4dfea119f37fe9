import ../classic
import ../design { Design }
import ../plane { Outline, Point, Rect, area }
import ../samples { coded, dialed, every_sheet, extreme, gill_extremes, seeded }
import ../sheet { Paper }
import ../specimen { Age, grow }
import ./blades { blades_in, expect_blades }
import ./pose { Pose }
import ../form { Form }
import ./chart { expect_charted, gill_lines }
import ./marks { Mark, ink }
import ./measuring { bar_lengths, box_of, is_within, labels, overlap, unshrunk }

test "the plate's captions give the counts of the gills that it draws" {
  specimen = grow(Design())
  texts = labels(draw(specimen, Sheet {}, :engraved)).map(it => it.text)
  oldest = specimen.at(:elder).gills
  long = oldest.count(gill => gill.start <= 50_265)  // That's the girth of a 16 mm stem.
  expect texts[..3] == ["FUNGI IMAGINARII", "PLATE XXVII", "Nusquamita glaucovelata"]
  expect texts[4..20].chunks(2).map(pair => pair.join(": ")) == [
    "1. Button: {specimen.at(:button).gills.size} gills",
    "2. Young: {specimen.at(:young).gills.size} gills",
    "3. Opening: {specimen.at(:opening).gills.size} gills",
    "4. Mature: {specimen.at(:mature).gills.size} gills",
    "5. Old: {oldest.size} gills",
    "6. Cut section: mature, with the stem trimmed",
    "7. The gills, inked by age: {long} long and {oldest.size - long} short",
    "8. Spore print: {oldest.size} rays",
  ]
}

test "the plate charts the oldest gills, and calls those that reach the stem long" {
  set_time_limit(2m)
  for design in gill_extremes() {
    specimen = grow(design)
    oldest = specimen.at(:elder).gills
    (stem, cap) = (F64(design.get(:stem_width)), F64(design.get(:cap_width)))
    marks = draw(specimen, Sheet {}, :wash)
    lines = gill_lines(marks, classic.chart_middle)
    expect_charted(lines, 2.0 * classic.disc_radius / cap, oldest, cap / 2.0)
    long = lines.count(line => line[0].length() <= classic.disc_radius * stem / cap)
    counts = "{long} long and {oldest.size - long} short"
    expect labels(marks).any(it => it.text == counts)
  }
}

fn points_of(mark: Mark) -> List<Point> {
  match mark {
    :fill(outlines, _) | :stroke(outlines, _, _) => outlines.flat_map(outline => outline)
    :dots(points, _, _) => points
    :words(label) => [label.at]
    :inside(_, marks) => marks.flat_map(points_of)
    :shrunk(toward, share, marks) => marks.flat_map(points_of).map(at => toward.mix(at, share))
  }
}

test "with the dials at their ends, every figure stays inside the border" (ends: [Bool; 11]) {
  set_time_limit(5m)
  var settings = [u8(0); 11]
  for i, is_high in ends {
    settings[i] = if is_high { 255 } else { 0 }
  }

  design = dialed(settings)
  drawn = draw(grow(design), Sheet {}, :wash)[frame.around([], design, Sheet {}).size..]
  expect drawn.all(
    mark => points_of(mark).all(at => 45.0 < at.x < 1555.0 and 130.0 < at.y <= 1100.0)
  )
}

test "engraving adds fine marks to each age's cap and stem, and to the print" {
  var design = Design()
  design.has_veil = false
  (washed, engraved) =
    (draw(grow(design), Sheet {}, :wash), draw(grow(design), Sheet {}, :engraved))

  // Each age's stem and then its cap is drawn inside an outline. So are the section's flesh and the
  // chart.
  (plain, fine) = (detail_sizes(washed), detail_sizes(engraved))
  expect plain.size == 12 and every i in 0..10 { fine[i] > plain[i] + 200 }
  expect dot_count(engraved) == dot_count(washed) + 9000
}

fn detail_sizes(marks: [Mark]) -> List<Int> {
  marks.filter(mark => mark is :inside(_, _)).map(mark => Int(points_of(mark).size))
}

fn dot_count(marks: [Mark]) -> Int {
  marks.sum(mark => if mark is :dots(points, _, _) { points.size } else { 0 })
}

// All eight figures are inside the border, and nothing overlaps. The fern and the tufts are
// scenery, which may touch the ages of its own row and nothing else.
fn expect_apart(specimen: Specimen, sheet: Sheet, layout: Layout, drawn: [Marks]) {
  framing = frame.draw(specimen.design, sheet)
  border = box_of([framing.last_where(mark => mark is :stroke(_, _, _)) else panic("no border")])
  notes = (
    framing.filter(mark => mark is :words(_)) + captions(specimen, layout) + bars(layout, sheet)
  ).map(mark => box_of([mark]))
  studies = drawn[5..].map(marks => box_of(marks))
  mushrooms = drawn[..5].map(marks => box_of(marks.filter(mark => mark is :inside(_, _))))
  expect drawn.size == 8
  solid = mushrooms + studies + notes
  for box in solid {
    expect is_within(box, border)
    expect solid.filter(other => overlap(box, other)) == [box]
  }

  scenery =
    drawn[..5].map(marks => box_of(marks)) + [box_of(ages.backdrop(specimen.design, layout))]
  for i, box in scenery {
    expect is_within(box, border)
    expect (studies + notes).filter(other => overlap(box, other)) == []
    for j, other in scenery {
      expect layout.ages[i % 5].at.y == layout.ages[j % 5].at.y or not overlap(box, other)
    }
  }
}

// How far across each figure is drawn, at its rim.
fn widths_of(drawn: [Marks]) -> List<F64> {
  caps = drawn[..5].map(marks => {
    some(:inside(cap, _)) = marks.last_where(mark => mark is :inside(_, _)) else panic("no cap")

    // A cap's outline ends with 91 points along the front of its rim.
    (cap[cap.size - 91] - cap[cap.size - 1]).length()
  })

  some(:inside(flesh, _)) =
    drawn[5].last_where(mark => mark is :inside(_, _)) else panic("no flesh")
  some(:fill(shapes, :radial(middle, _, _))) = drawn[7].last() else panic("no rays")
  radius =
    shapes.flat_map(shape => shape.map(at => (at - middle).length())).max() else panic("no rays")
  caps + [box_of([:dots(flesh, ink, 0.0)]).width(), box_of(drawn[6]).width(), 2.0 * radius]
}

// Each figure has the width that the dials give it, if these are the `lengths` of 3 cm in each.
fn expect_true_widths(design: Design, lengths: [F64], drawn: [Marks]) {
  (stem, cap) = (F64(design.get(:stem_width)), F64(design.get(:cap_width)))
  for i, width in widths_of(drawn) {
    in_life = stem + (cap - stem) * [0.17, 0.33, 0.6, 0.86, 1.0, 0.86, 1.0, 1.0][i]

    // The two ends of a standing cap's wavy rim may be at different heights.
    slack = if i < 5 { 0.01 * in_life } else { 0.001 }
    expect (30.0 * width / lengths[i]).is_near(in_life, slack)
  }
}

table share_named(word: Str) -> F64 {
  "Life" => 1.0
  "¾"    => 0.75
  "½"    => 0.5
  "⅓"    => 1.0 / 3.0
  "¼"    => 0.25
  "⅕"    => 0.2
  "⅙"    => 1.0 / 6.0
  else   => 0.0
}

fn expect_sound(specimen: Specimen, sheet: Sheet) {
  layout = Layout(specimen.design, sheet)
  drawn = figures(specimen, layout, :wash)
  expect_apart(specimen, sheet, layout, drawn)
  lengths = bar_lengths(bars(layout, sheet))
  texts = labels(bars(layout, sheet)).map(it => it.text)
  if not sheet.wants_life_size or sheet.paper == :classic {
    expect texts == ["3 cm", "3 cm", "3 cm", "3 cm"] and lengths.size == 4
    expect_true_widths(specimen.design, List.filled(4, lengths[0]) + lengths, drawn)
    return
  }

  // The bar is as long as the plate says, in a saved picture of 300 pixels to the inch.
  expect texts[1..] == ["3 cm"] and lengths.size == 1
  expect_true_widths(specimen.design, List.filled(8, lengths[0]), drawn)
  (_, share) = unshrunk(frame.around([], specimen.design, sheet))
  on_paper = share * lengths[0] / sheet.size().x * F64(sheet.pixels().0) / 300.0 * 25.4
  expect texts[0].ends_with("ife size on {sheet.paper.label}")
  expect on_paper.is_near(30.0 * share_named(texts[0].cut(' ').0), 0.01)
}

test "any plate has true bars, and all its parts apart and inside the border" (
  seed: u32,
  sheet: Sheet,
) {
  set_time_limit(5m)
  expect_sound(grow(seeded(seed)), sheet)
}

test "with its dials at their ends, a plate has true bars, and its parts apart and inside" (
  seed: u32,
  sheet: Sheet,
) {
  set_time_limit(5m)
  expect_sound(grow(extreme(seed)), sheet)
}

test "the fern stays under the scale bar when the first of two rows is low" {
  expect_sound(grow(seeded(2)), Sheet { way_up: :upright })
}

test "an upright plate that's sized to fit has no big empty band" (
  seed: u32,
  paper: Paper,
  is_extreme: Bool,
) {
  set_time_limit(5m)
  design = if is_extreme { extreme(seed) } else { seeded(seed) }
  (specimen, sheet) = (grow(design), Sheet { paper, way_up: :upright })
  layout = Layout(design, sheet)
  lettering = labels(frame.draw(design, sheet) + captions(specimen, layout) + bars(layout, sheet))
  parts = figures(specimen, layout, :wash) + [ages.backdrop(design, layout)]
  boxes = (parts.map(marks => box_of(marks)) + lettering.map(it => box_of([:words(it)]))).sorted_by(
    box => box.top
  )
  var inked_to = boxes[0].bottom
  for box in boxes {
    expect box.top - inked_to < sheet.size().y / 9.0
    inked_to = max(inked_to, box.bottom)
  }
}

test "the largest mushroom, with the longest name, is sound on every sheet" {
  set_time_limit(5m)
  var design = coded(samples.huge)
  design.name = "W".repeat(60)
  specimen = grow(design)
  for sheet in every_sheet() { expect_sound(specimen, sheet) }
}

test "a mushroom has the same gills and rays on any sheet as on Classic" (seed: u32, sheet: Sheet) {
  set_time_limit(5m)
  specimen = grow(seeded(seed))
  (marks, layout) = (unshrunk(draw(specimen, sheet, :wash)).0, Layout(specimen.design, sheet))
  for i, place in layout.ages {
    pose = Pose(Form(specimen.design, Age.all[i].spread), place.at, place.scale)
    expect_blades(blades_in(marks)[i], pose, specimen.at(Age.all[i]).gills)
  }

  radius = F64(specimen.design.get(:cap_width)) / 2.0
  expect_charted(
    gill_lines(marks, layout.chart.at),
    layout.chart.scale,
    specimen.at(:elder).gills,
    radius,
  )
  (here, on_classic) = (ray_shapes(marks), ray_shapes(draw(specimen, Sheet {}, :wash)))
  expect here.size == on_classic.size
  for i, shape in here {
    expect area(shape).is_near(area(on_classic[i]), 1e-9)
      and (shape[0] - on_classic[i][0]).length() < 1e-6
  }
}

test "a wider margin gives the same plate, shrunk toward the middle of the same ground" (
  seed: u32,
  sheet: Sheet,
) {
  set_time_limit(5m)
  (specimen, fitted) = (grow(seeded(seed)), Sheet { ..sheet, wants_life_size: false })
  (marks, usual) =
    (draw(specimen, fitted, :wash), draw(specimen, Sheet { ..fitted, margin: :narrow }, :wash))
  if sheet.paper == :classic or sheet.margin == :narrow {
    expect marks == usual and not marks.any(mark => mark is :shrunk(_, _, _))
    return
  }

  some(:shrunk(toward, share, inner)) = marks.last() else panic("nothing is shrunk")
  ground = if sheet.ground == :white { 1 } else { 2 }
  expect marks[..marks.size - 1] == usual[..ground] and inner == usual[ground..]
  short = F64(sheet.paper.short_side) / 1000.0
  expect share.is_near((short - 2.0 * F64(sheet.margin.millimeters)) / (short - 20.0), 1e-12)
  expect toward == sheet.size() / 2.0
}

// The print's rays, as if its radius were 1.0. They're the last shapes with a round gradient.
fn ray_shapes(marks: [Mark]) -> List<Outline> {
  some(:fill(shapes, :radial(middle, radius, _))) =
    marks.last_where(mark => mark is :fill(_, :radial(_, _, _))) else panic("no rays")
  shapes.map(shape => shape.map(at => (at - middle) / radius))
}
