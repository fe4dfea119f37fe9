import ./design { PlateNumber }
import ./plane { area }

fn covered_share(all: [Patch]) -> F64 {
  var covered = 0.0
  for patch in all { covered += area(patch.outline) }
  covered / area(circle(Point.zero(), 1.0, steps: 48))
}

type Percent = Int where 0 <= it <= 100

test "the veil covers the button, and a quarter of a cap twice its size" (
  number: PlateNumber,
  size: Percent,
) {
  var design = Design()
  design.number = number
  design.turn(:patch_size, size)
  whole = patches(design)
  expect covered_share(whole).is_near(1.0, 1e-9)
  expect covered_share(whole.map(patch => patch.torn(2.0))).is_near(0.25, 1e-9)
}

test "larger patches are fewer, and there are none without a veil" {
  var design = Design()
  design.turn(:patch_size, 0)
  expect patches(design).size == 121
  design.turn(:patch_size, 100)
  expect patches(design).size == 10
  design.has_veil = false
  expect patches(design).is_empty()
}
