import ./design { Dial, PlateNumber }
import ./samples { Settings, dialed }

test "the oldest cap is as wide as the dial says" {
  expect grow(Design()).at(:elder).girth == 345_575  // That's 110 mm times pi.
}

test "every age has more gills than the last, and a closer spacing has more still" {
  var close = Design()
  close.turn(:gill_spacing, 20)
  counts = Age.all.map(age => grow(Design()).at(age).gills.size)
  for i in 1..5 { expect counts[i - 1] < counts[i] }
  expect grow(close).at(:elder).gills.size > counts[4] * 3 / 2
}

test "a specimen's veil follows its own design" {
  (size, count) = each((0, 121), (100, 10))
  var design = Design()
  design.turn(:patch_size, size)
  expect grow(design).veil.size == count
  design.has_veil = false
  expect grow(design).veil.is_empty()
}

test "with the dials at their ends, a cap still has long gills and short ones" {
  var design = Design()
  for dial in [Dial.cap_width, Dial.stem_width, Dial.gill_spacing] {
    design.turn(dial, if each(true, false) { dial.low } else { dial.high })
  }

  specimen = grow(design)
  expect 3 <= specimen.long_gills() < specimen.at(:elder).gills.size
}

test "the growth passes through the five ages of the plate" (
  settings: Settings,
  number: PlateNumber,
  age: Age,
) {
  specimen = grow(dialed(settings, number: number))
  expect specimen.partway(age.spread) == specimen.at(age) and age_reached(age.spread) == age
}

// A moment is named for the last age that it has passed.
expect [0, 329, 330, 999].map(spread => age_reached(spread)) == [:button, :button, :young, :mature]
