test "each paper has 300 pixels to the inch, either way up" {
  upright = [
    (3375, 4500), (2480, 3508), (3508, 4961), (4961, 7016), (2550, 3300), (2400, 3000),
    (3300, 4200), (4800, 6000),
  ]
  expect Paper.all.map(paper => Sheet { paper, way_up: :upright }.pixels()) == upright
  expect Paper.all.map(paper => Sheet { paper }.pixels()) == upright.map(it => (it.1, it.0))
}
