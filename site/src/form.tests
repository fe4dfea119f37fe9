import ./samples { Settings, coded, dialed, seeded }

test "the old mushroom has the measurements on the dials" {
  form = Form(Design(), Age.elder.spread)
  expect form.radius.is_near(55.0, 0.001) and form.stem_radius.is_near(8.0, 0.001)
  expect form.stem_radius_at(form.rim_height()) == form.stem_radius
  lowest = min(form.gill_edge(form.stem_radius, form.stem_radius), 0.0)
  expect (form.rim_height() + lowest).is_near(115.0, 0.001)
}

test "any old mushroom has the measurements on its dials" (seed: u32) {
  design = seeded(seed)
  form = Form(design, Age.elder.spread)
  stem_width = 2.0 * form.stem_radius_at(form.rim_height())
  expect (2.0 * form.radius).is_near(F64(design.get(:cap_width)), 0.001)
  expect stem_width.is_near(F64(design.get(:stem_width)), 0.001)
  expect (form.rim_height() + form.neck()).is_near(F64(design.get(:stem_height)), 0.001)
}

test "a trumpet's 16 mm stem is that wide where its gills meet it" {
  form =
    Form(coded("893_chestnut_pink_no_no_143_30_-93_83_53_16_-47_-98_33_90_10"), Age.elder.spread)
  expect (2.0 * form.stem_radius_at(form.bare_stem())).is_near(16.0, 0.001)
}

test "the skin is over the flesh, and the flesh over the gills" (settings: Settings, age: Age) {
  form = Form(dialed(settings), age.spread)
  for distance in sweep(12, t => mix(form.stem_radius, form.radius * 0.999, t)) {
    expect form.top(distance) > form.roof(distance) >= form.gill_edge(form.stem_radius, distance)
  }

  for height in sweep(12, t => t * form.rim_height()) { expect form.stem_radius_at(height) > 0.0 }
}

test "the veil fits the button, and is outgrown at every later age" (settings: Settings, age: Age) {
  stretch = Form(dialed(settings), age.spread).veil_stretch()
  expect if age == :button { stretch == 1.0 } else { stretch > 1.0 }
}

test "each age has outgrown the veil by more than the last" (seed: u32) {
  stretches = Age.all.map(age => Form(seeded(seed), age.spread).veil_stretch())
  expect every i in 1..5 { stretches[i - 1] < stretches[i] }
}

test "a small flat cap on a stout stem still tears its veil" {
  expect Form(dialed([0, 6, 94, 0, 0, 245, 0, 0, 0, 0, 0]), Age.elder.spread).veil_stretch() > 1.2
}
