import test_tabs { css, open_tab, wait }
import ../design { PlateNumber }
import ../looking { colors_at, is_plain_on_top, scarlet_at, within_skyline }
import ../samples { Settings, coded, dialed, seeded }
import ../sheet { Sheet }
import ../specimen { grow }
import ./blades { blades_in, expect_blades }
import ./measuring { bar_lengths }
import ./plate

fn line_up(design: Design) -> List<Pose> {
  layout = Layout(design, Sheet {})
  Age.all.map(age => posed(design, layout, age))
}

test "the caps stand apart, inside the border and above the ground" (
  settings: Settings,
  number: PlateNumber,
) {
  set_time_limit(2m)
  var taken_up_to = 50.0
  for pose in line_up(dialed(settings, number: number)) {
    outline = pose.skyline() + pose.rim()
    expect outline.all(at => taken_up_to < at.x < 1550.0 and 150.0 < at.y < pose.foot.y + 10.0)
    taken_up_to = outline.map(at => at.x).max() else panic("no outline")
  }
}

fn expect_own_blades(design: Design) {
  specimen = grow(design)
  drawn = blades_in(draw(specimen, Layout(design, Sheet {}), :wash).flat_map(marks => marks))
  expect drawn.size == 5
  for i, pose in line_up(design) { expect_blades(drawn[i], pose, specimen.at(Age.all[i]).gills) }
}

test "each age is drawn with a blade for each of its own gills" { expect_own_blades(Design()) }

test "each age of any design has a blade just where each of its gills is" (seed: u32) {
  set_time_limit(5m)
  expect_own_blades(seeded(seed))
}

test "the scale bar measures the old cap at its 110 mm" {
  three_cm = bar_lengths(plate.draw(grow(Design()), Sheet {}, :wash))[0]
  rim = line_up(Design())[4].near_rim()
  expect (30.0 * (rim[0] - rim[rim.size - 1]).length() / three_cm).is_near(110.0, 0.2)
}

test "the painted button is veiled right out to its outline" with test_tabs {
  set_time_limit(2m)
  (code, gills) = each(
    (samples.largest_patches, [36, 54, 83, 106, 125]),
    (samples.large_patches, [36, 54, 83, 106, 125]),
    (samples.leaning, [33, 47, 71, 96, 110]),
    (samples.stout_funnel, [18, 20, 23, 28, 31]),
  )
  specimen = grow(coded(code))
  tab = open_tab("/?plate={code}")
  tab.resize(1280, 800, pixel_ratio: 3.0)
  wait(1s)
  expect Age.all.map(age => specimen.at(age).gills.size) == gills
  expect tab.name_of(css("canvas")).ends_with("its spore print has {gills[4]} rays.")
  expect scarlet_at(tab, within_skyline(line_up(specimen.design)[0])) == 0
}

test "no line crosses the button's top, and without its veil it's all scarlet" with test_tabs {
  set_time_limit(2m)
  button = line_up(coded(samples.largest_patches))[0]
  tab = open_tab("/?plate={samples.largest_patches}")
  tab.resize(1280, 800, pixel_ratio: 3.0)
  wait(1s)
  expect is_plain_on_top(tab, button)
  tab.click("Over the young cap")
  wait(1s)
  expect scarlet_at(tab, within_skyline(button)) == within_skyline(button).size
}

test "the cap's color doesn't tint a veiled button's outline on a coarse screen" with test_tabs {
  set_time_limit(2m)
  skyline = line_up(coded(samples.largest_patches))[0].skyline()
  tab = open_tab("/?plate={samples.largest_patches}")
  tab.resize(1280, 800, pixel_ratio: 1.0)
  wait(1s)
  when_scarlet = colors_at(tab, skyline)
  tab.click("Indigo cap")
  wait(1s)
  expect colors_at(tab, skyline) == when_scarlet
}
