import ./design { Design, PlateNumber }
import ./gills { full_turn }
import ./specimen { grow }

test "the rays go once round, and neighbors share the gill between them" (number: PlateNumber) {
  var design = Design()
  design.number = number
  specimen = grow(design)
  all = rays(specimen)
  expect all.map(ray => ray.gap) == specimen.at(:elder).gaps()
  for i, ray in all {
    next = all[(i + 1) % all.size]
    expect ray.gap.to % full_turn == next.gap.from and ray.to_start == next.from_start
  }
}
