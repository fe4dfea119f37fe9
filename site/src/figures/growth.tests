import test_tabs { open_tab, wait }
import ../classic { growth_chart_middle, growth_chart_radius }
import ../looking { is_plain_on_top, scarlet_at, within_skyline }
import ../plane { sweep }
import ../samples { Settings, coded, dialed, seeded }
import ../specimen { girth_at, grow }
import ./blades { blades_in, expect_blades }
import ./chart { expect_charted, gill_lines }
import ./measuring { labels }

test "the growth's captions give the age, the width and the gills of the moment" {
  specimen = grow(Design())
  marks = draw(specimen, Age.opening.spread, :tinted, :wash)
  texts = labels(marks).map(it => it.text)
  expect texts[5..7] == ["Opening", "72 mm across"]
  expect texts.last() == "{specimen.at(:opening).gills.size} gills"
}

test "any moment shows just those of the old cap's gills that have started by then" (
  seed: u32,
  steps: u16,
) {
  set_time_limit(5m)
  design = seeded(seed)
  specimen = grow(design)
  spread: Spread = 1000 - Int(steps) % 831
  gills = specimen.at(:elder).gills.filter(gill => gill.start <= girth_at(design, spread))
  (stem, cap) = (F64(design.get(:stem_width)), F64(design.get(:cap_width)))
  radius = (stem + (cap - stem) * F64(spread) / 1000.0) / 2.0

  marks = draw(specimen, spread, :tinted, :wash)
  expect_blades(blades_in(marks)[0], staged(design, spread), gills)
  expect_charted(
    gill_lines(marks, growth_chart_middle),
    2.0 * growth_chart_radius / cap,
    gills,
    radius,
  )
  expect marks.last() is some(:words(count)) and count.text == "{gills.size} gills"
}

test "the growing cap stays clear of the border and the chart" (
  settings: Settings,
  spread: Spread,
) {
  set_time_limit(2m)
  pose = staged(dialed(settings), max(spread, Age.button.spread))
  expect pose.skyline().all(at => 45.0 < at.x < 830.0 and at.y > 130.0)
}

test "the patch on top stays whole and unlined, as the skin comes through round it" with test_tabs {
  set_time_limit(2m)
  spread: Spread = each(170, 220, 330, 450)
  pose = staged(coded(samples.largest_patches), spread)
  tab = open_tab("/?plate={samples.largest_patches}")
  tab.resize(1280, 800, pixel_ratio: 3.0)
  tab.click("Watch it grow")
  tab.click("Pause")
  tab.type("Age", "{spread}")
  wait(1s)
  expect is_plain_on_top(tab, pose)
  across_front = sweep(100, t => pose.on_skin(0.8 * pose.form.radius, 3.0 * t))
  bare = scarlet_at(tab, within_skyline(pose) + across_front)
  expect if spread == Age.button.spread { bare == 0 } else { bare > 5 }
}
