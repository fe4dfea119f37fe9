import ../design { PlateNumber }
import ../form { Form }
import ../samples { seeded_moment }

test "any stem is drawn at its dial's width, from where the gills meet it up to the flesh" (
  seed: u32,
  number: PlateNumber,
) {
  set_time_limit(2m)
  (design, spread) = seeded_moment(seed, number)
  form = Form(design, spread)
  pose = Pose(form, Point.zero(), 1.0)
  (low, high) = (form.gill_edge(form.stem_radius, form.stem_radius), form.roof(form.stem_radius))
  for height in sweep(4, t => form.rim_height() + mix(low, high, t)) {
    width = (pose.on_stem(height, 0.0) - pose.on_stem(height, pi)).length()

    // The stem's side is drawn in short straight steps.
    expect (width / F64(design.get(:stem_width))).is_near(1.0, 0.01)
  }
}
