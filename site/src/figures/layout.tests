test "Classic has its figures where it had them before there was a choice of sheets" {
  layout = Layout(Design(), Sheet {})
  for i, x in [185.375, 372.233, 601.908, 921.0, 1314.38] {
    expect (layout.ages[i].at - point(x, 596.0)).length() < 0.001
    expect layout.ages[i].scale.is_near(3.03489, 1e-5)
  }

  for (study, x) in [(layout.section, 310.0), (layout.chart, 815.0), (layout.print, 1290.0)] {
    expect (study.at - point(x, 868.0)).length() < 0.001
  }
}
