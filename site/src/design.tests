test "a dial stops at its ends, and leaves the others alone" {
  var design = Design()
  design.turn(:cap_width, 9000)
  design.turn(:crown, -9000)
  expect design.get(:cap_width) == 160 and design.share(:crown) == -1.0
  expect design.get(:dome) == 45
}
