import ../samples { Settings, dialed }
import ../specimen { grow }

test "each ink draws the gills that are new at its age" (settings: Settings) {
  specimen = grow(dialed(settings))
  oldest = specimen.at(:elder)
  marks =
    draw(specimen.design, oldest, Disc { middle: Point.zero(), radius: 150.0, girth: oldest.girth })
  var drawn = 0
  for age in Age.all {
    for mark in marks {
      if mark is :stroke(lines, color, _) and color == ink_of(age) {
        drawn += lines.count(it => it.size == 2)
      }
    }

    expect drawn == specimen.at(age).gills.size
  }
}
