fn grown(spacing: Spacing, girth: Girth, seed: Int = 1) -> Underside {
  var underside = Underside(spacing, seed)
  underside.grow_to(girth)
  underside
}

test "a gap that only equals the spacing gets no gill" {
  expect grown(4000, 4000).gills.size == 1
  expect grown(4000, 4001).gills.map(gill => gill.start) == [0, 4001]
}

test "a cap can't be shrunk" {
  var underside = grown(4000, 90_000)
  underside.grow_to(0)
  expect underside == grown(4000, 90_000)
}

test "the gaps go once round the cap" (spacing: Spacing, girth: Girth) {
  expect grown(spacing, girth).gaps().sum(gap => gap.to - gap.from) == full_turn
}

test "a pause in a cap's growth changes no gill" (spacing: Spacing, a: Girth, b: Girth, seed: Int) {
  var underside = grown(spacing, min(a, b), seed: seed)
  underside.grow_to(max(a, b))
  expect underside == grown(spacing, max(a, b), seed: seed)
}

// This knows nothing of the steps. It measures a finished cap, as someone with a ruler would.
test "each gill starts just where its older neighbors pass the spacing" (
  spacing: Spacing,
  seed: Int,
) {
  gills = grown(spacing, 120_000, seed: seed).gills
  for gill in gills[1..] {
    older = gills.filter(other => other.start < gill.start).map(other => other.angle)
    left = older.filter(angle => angle < gill.angle).max() else 0
    right = older.filter(angle => angle > gill.angle).min() else full_turn
    width = F64(right - left) * F64(gill.start) / F64(full_turn)
    expect F64(spacing) < width <= F64(spacing + 1)
  }
}
