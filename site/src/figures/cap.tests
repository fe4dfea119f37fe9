import ../design { Design, Pigment }
import ../form { Form }
import ../samples { Settings, dialed }
import ../specimen { Age, Spread }

fn in_color(take design: Design, pigment: Pigment, spread: Spread) -> Marks {
  design.pigment = pigment
  draw(Pose(Form(design, spread), Point.zero(), 1.0), [], [], :engraved)
}

test "every cap is drawn in its color, but for a veiled button, which has none of it" (
  settings: Settings,
  has_veil: Bool,
) {
  set_time_limit(2m)
  var design = dialed(settings)
  design.has_veil = has_veil
  for spread in [Age.button.spread, Age.button.spread + 1] {
    is_colorless = in_color(design, :scarlet, spread) == in_color(design, :indigo, spread)
    expect is_colorless == (has_veil and spread == Age.button.spread)
  }
}
