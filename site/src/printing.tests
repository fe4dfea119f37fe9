import ./sheet { Paper }

test "at the coarse grain, every paper is a canvas that a phone allows" {
  for paper in Paper.all {
    (width, height) = pixels_for(Sheet { paper }, :coarse)
    expect width <= 4500 and width * height <= 4096 * 4096
  }
}
