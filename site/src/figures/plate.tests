import ../design { Design }
import ../plane { Point }
import ../samples { dialed, gill_extremes }
import ../specimen { grow }
import ./chart { expect_charted, gill_lines }
import ./marks { Mark }

test "the plate's captions give the counts of the gills that it draws" {
  specimen = grow(Design())
  texts = draw(specimen, Sheet {}, :engraved)
    .filter_map(mark => if mark is :words(it) { some(it.text) } else { none })
  oldest = specimen.at(:elder).gills
  long = oldest.count(gill => gill.start <= 50_265)  // That's the girth of a 16 mm stem.
  expect texts[..3] == ["FUNGI IMAGINARII", "PLATE XXVII", "Nusquamita glaucovelata"]
  expect texts[5..].chunks(2).map(pair => pair.join(": ")) == [
    "1. Button: {specimen.at(:button).gills.size} gills",
    "2. Young: {specimen.at(:young).gills.size} gills",
    "3. Opening: {specimen.at(:opening).gills.size} gills",
    "4. Mature: {specimen.at(:mature).gills.size} gills",
    "5. Old: {oldest.size} gills",
    "6. Cut section: mature, with the stem trimmed",
    "7. The gills, inked by age: {long} long and {oldest.size - long} short",
    "8. Spore print: {oldest.size} rays",
  ]
}

test "the plate charts the oldest gills, and calls those that reach the stem long" {
  set_time_limit(2m)
  for design in gill_extremes() {
    specimen = grow(design)
    oldest = specimen.at(:elder).gills
    (stem, cap) = (F64(design.get(:stem_width)), F64(design.get(:cap_width)))
    marks = draw(specimen, Sheet {}, :wash)
    lines = gill_lines(marks, point(815.0, 868.0))
    expect_charted(lines, 300.0 / cap, oldest, cap / 2.0)
    long = lines.count(line => line[0].length() <= 150.0 * stem / cap)
    counts = "{long} long and {oldest.size - long} short"
    expect marks.any(mark => mark is :words(it) and it.text == counts)
  }
}

fn points_of(mark: Mark) -> List<Point> {
  match mark {
    :fill(outlines, _) | :stroke(outlines, _, _) => outlines.flat_map(outline => outline)
    :dots(points, _, _) => points
    :words(label) => [label.at]
    :inside(_, marks) => marks.flat_map(points_of)
  }
}

test "with the dials at their ends, every figure stays inside the border" (ends: [Bool; 11]) {
  set_time_limit(5m)
  var settings = [u8(0); 11]
  for i, is_high in ends {
    settings[i] = if is_high { 255 } else { 0 }
  }

  design = dialed(settings)
  figures = draw(grow(design), Sheet {}, :wash)[frame.draw(design, Sheet {}).size..]
  expect figures.all(
    mark => points_of(mark).all(at => 45.0 < at.x < 1555.0 and 130.0 < at.y < 1100.0)
  )
}

test "engraving adds fine marks to each age's cap and stem, and to the print" {
  var design = Design()
  design.has_veil = false
  (washed, engraved) =
    (draw(grow(design), Sheet {}, :wash), draw(grow(design), Sheet {}, :engraved))

  // Each age's stem and then its cap is drawn inside an outline. So are the section's flesh and the
  // chart.
  (plain, fine) = (detail_sizes(washed), detail_sizes(engraved))
  expect plain.size == 12 and every i in 0..10 { fine[i] > plain[i] + 200 }
  expect dot_count(engraved) == dot_count(washed) + 9000
}

fn detail_sizes(marks: [Mark]) -> List<Int> {
  marks.filter(mark => mark is :inside(_, _)).map(mark => Int(points_of(mark).size))
}

fn dot_count(marks: [Mark]) -> Int {
  marks.sum(mark => if mark is :dots(points, _, _) { points.size } else { 0 })
}
