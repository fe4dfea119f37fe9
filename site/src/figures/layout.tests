import ../classic
import ../samples { coded, scarlet, seeded }

test "a fresh page's figures have their fixed places on a wide Classic" {
  layout = Layout(Design(), Sheet {})
  for i, x in [185.375, 372.233, 601.908, 921.0, 1314.38] {
    expect (layout.ages[i].at - point(x, 596.0)).length() < 0.001
    expect layout.ages[i].scale.is_near(3.03489, 1e-5)
  }

  expect (layout.section.at - classic.section_middle).length() < 0.001
  expect (layout.chart.at - classic.chart_middle).length() < 0.001
  expect (layout.print.at - classic.print_middle).length() < 0.001
}

test "the ages read in order, in one row or two, and share a scale" (seed: u32, sheet: Sheet) {
  set_time_limit(2m)
  ages = Layout(seeded(seed), sheet).ages
  for i in 1..5 {
    expect (ages[i - 1].at.y, ages[i - 1].at.x) < (ages[i].at.y, ages[i].at.x)
    expect ages[i].scale == ages[0].scale and [ages[0].at.y, ages[4].at.y].has(ages[i].at.y)
  }
}

test "Scarlet's old cap is at least 50 mm across on an upright A4" {
  sheet = Sheet { paper: :a4, way_up: :upright }
  expect 110.0 * Layout(coded(scarlet), sheet).ages[4].scale / sheet.size().x * 210.0 >= 50.0
}

test "Scarlet is life size on A2 and half on A4, and a small mushroom is never enlarged" {
  (code, paper, of) = each(
    (scarlet, Paper.a2, 1),
    (scarlet, Paper.a4, 2),
    (samples.small, Paper.letter, 1),
    (samples.small, Paper.a2, 1),
  )
  expect Layout(coded(code), Sheet { paper, wants_life_size: true }).stated
    == Fraction { parts: 1, of }
}

test "Scarlet keeps its scale when an A2 or an A4 is turned upright" {
  (paper, of) = each((Paper.a2, 1), (Paper.a4, 2))
  expect stated_scale(coded(scarlet), Sheet { paper, way_up: :upright, wants_life_size: true })
    == Fraction { parts: 1, of }
}

test "the largest mushroom's ages close ranks, to be a quarter of life size on 8 × 10" {
  expect stated_scale(coded(samples.huge), Sheet {
    paper: :in8x10,
    way_up: :upright,
    wants_life_size: true,
  }) == Fraction { parts: 1, of: 4 }
}

test "the paper that the note names gives life size, and none of less area does" (
  seed: u32,
  way_up: WayUp,
  margin: Margin,
) {
  set_time_limit(5m)
  design = seeded(seed)
  by_area: List<Paper> = [:in8x10, :letter, :a4, :in11x14, :a3, :in16x20, :a2]
  expect smallest_life_size_paper(design, way_up, margin) == by_area.first_where(paper => {
    sheet = Sheet { paper, margin, way_up, ground: :white, wants_life_size: true }
    drawn_at = Layout(design, sheet).stated
    expect drawn_at == stated_scale(design, sheet)
    drawn_at == Fraction { parts: 1, of: 1 }
  })
}
