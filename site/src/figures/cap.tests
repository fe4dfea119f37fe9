import ../design { Design, Pigment }
import ../form { Form }
import ../samples { Settings, dialed }
import ../specimen { Age, Spread, grow }
import ./blades

fn in_color(take design: Design, pigment: Pigment, spread: Spread) -> Marks {
  design.pigment = pigment
  draw(Pose(Form(design, spread), Point.zero(), 1.0), [], [], :engraved)
}

test "every cap is drawn in its color, but for a veiled button, which has none of it" (
  settings: Settings,
  has_veil: Bool,
) {
  set_time_limit(2m)
  var design = dialed(settings)
  design.has_veil = has_veil
  for spread in [Age.button.spread, Age.button.spread + 1] {
    is_colorless = in_color(design, :scarlet, spread) == in_color(design, :indigo, spread)
    expect is_colorless == (has_veil and spread == Age.button.spread)
  }
}

test "each groove meets the rim where its gill does" {
  pose = Pose(Form(Design(), Age.opening.spread), Point.zero(), 1.0)
  gills = copy grow(Design()).at(:opening).gills
  var in_full_view = 0
  for i, groove in grooves(pose, gills) {
    [_, _, _, _, end] = groove else continue
    (behind, in_front) = blades.draw(pose, [gills[i]])
    :stroke([edge], _, _) = (behind + in_front)[1] else panic("a blade's edge follows its face")
    expect (end - edge[edge.size - 1]).length() < 0.01
    in_full_view += 1
  }

  expect in_full_view > gills.size / 3
}
