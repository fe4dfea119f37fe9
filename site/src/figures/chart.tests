import math { tau }
import ../looking { unclipped }
import ../plane { polar }
import ../samples { Settings, dialed }
import ../specimen { grow }

// The lines that are in one of the ages' inks, measured from the chart's middle. They come in order
// round it, clockwise from the right.
pub fn gill_lines(marks: [Mark], middle: Point) -> List<Outline> {
  var found = List<Outline>()
  for mark in unclipped(marks) {
    :stroke(lines, color, _) = mark else continue
    if Age.all.any(age => ink_of(age) == color) and lines.all(it => it.size == 2) {
      found += lines.map(it => it.map(at => at - middle))
    }
  }

  found.sorted_by(it => -it[1].y.atan2(-it[1].x))
}

// Each gill has one line, from its start out to the rim. `scale` is to the millimeter.
pub fn expect_charted(lines: [Outline], scale: F64, gills: [Gill], cap_radius: F64) {
  expect lines.size == gills.size
  for i, gill in gills {
    outward = polar(scale, tau * F64(gill.angle) / 1e6)
    expect (lines[i][0] - outward * (F64(gill.start) / 1000.0 / tau)).length() < 0.01
    expect (lines[i][1] - outward * cap_radius).length() < 0.01
  }
}

test "each ink draws the gills that are new at its age" (settings: Settings) {
  specimen = grow(dialed(settings))
  oldest = specimen.at(:elder)
  marks =
    draw(specimen.design, oldest, Disc { middle: Point.zero(), radius: 150.0, girth: oldest.girth })
  var drawn = 0
  for age in Age.all {
    for mark in unclipped(marks) {
      if mark is :stroke(lines, color, _) and color == ink_of(age) {
        drawn += lines.count(it => it.size == 2)
      }
    }

    expect drawn == specimen.at(age).gills.size
  }
}

test "a circle as wide as an age's cap crosses just that age's gills" (age: Age) {
  specimen = grow(Design())
  oldest = specimen.at(:elder)
  life_size = Disc { middle: Point.zero(), radius: 55.0, girth: oldest.girth }
  radius = [15.99, 23.51, 36.2, 48.42, 54.999][Int(age)]
  var crossed = 0
  for mark in unclipped(draw(specimen.design, oldest, life_size)) {
    :stroke(lines, _, _) = mark else continue
    crossed += lines.count(it => it.size == 2 and it[0].length() <= radius <= it[1].length())
  }

  expect crossed == specimen.at(age).gills.size
}

test "no paint of the plate's chart is outside the rim, so that it's as wide as its cap" {
  oldest = grow(Design()).at(:elder)
  for mark in draw(Design(), oldest, Disc {
    middle: Point.zero(),
    radius: 55.0,
    girth: oldest.girth,
  }) {
    edge = match mark {
      :fill(outlines, _) => outlines[0]
      :inside(outline, _) => outline
      else => panic("a line that isn't clipped would spread past the rim")
    }

    expect edge.all(at => at.length() < 55.001)
  }
}
