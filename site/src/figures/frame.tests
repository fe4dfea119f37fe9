import ../samples { every_sheet }
import ../specimen { grow }
import ./measuring { box_of, is_within, labels }
import ./plate

test "on a real paper, only the ground is within 10 mm of the edge, and no lettering is under 7 point" {
  set_time_limit(2m)
  specimen = grow(Design())
  for sheet in every_sheet().filter(it => it.paper != :classic and it.ground == :white) {
    marks = plate.draw(specimen, sheet, :wash)

    // This goes by the saved picture, which has 300 pixels to the inch.
    inch = 300.0 * sheet.size().x / F64(sheet.pixels().0)
    expect marks[0] == :fill([edge(sheet).outline()], :flat(rgb(255, 255, 255)))
    expect is_within(box_of(marks[1..]), edge(sheet).inset(10.1 / 25.4 * inch))
    expect labels(marks).all(it => it.size >= it.least_size >= 7.0 / 72.0 * inch)
  }
}
