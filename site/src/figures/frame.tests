import ../samples { every_sheet }
import ../specimen { grow }
import ./measuring { box_of, is_within, labels, unshrunk }
import ./plate

test "on a real paper, only the ground is within the margin, and no lettering is too small" {
  set_time_limit(5m)
  specimen = grow(Design())
  for sheet in every_sheet().filter(it => it.paper != :classic and it.ground == :white) {
    marks = plate.draw(specimen, sheet, :wash)

    // This goes by the saved picture, which has 300 pixels to the inch.
    inch = 300.0 * sheet.size().x / F64(sheet.pixels().0)
    expect marks[0] == :fill([edge(sheet).outline()], :flat(rgb(255, 255, 255)))
    (inked, margin) = (box_of(marks[1..]), F64(sheet.margin.millimeters))
    expect is_within(inked, edge(sheet).inset((margin + 0.1) / 25.4 * inch))

    // Along the long edges, the border begins just inside it.
    expect min(inked.left, inked.top) < (margin + 0.6) / 25.4 * inch

    (laid_out, share) = unshrunk(marks)
    points = if sheet.margin == :narrow { 7.0 } else { 5.9 }
    expect labels(laid_out).size > 20
    expect labels(laid_out).all(it => it.size >= it.least_size >= points / 72.0 * inch / share)
  }
}
