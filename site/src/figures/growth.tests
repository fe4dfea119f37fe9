import ../samples { Settings, dialed }
import ../specimen { grow }

test "the captions give the age, the width and the gills of the moment" {
  specimen = grow(Design())
  marks = draw(specimen, Age.opening.spread, :wash)
  texts = marks.filter_map(mark => if mark is :words(it) { some(it.text) } else { none })
  expect texts[5..7] == ["Opening", "72 mm across"]
  expect texts.last() == "{specimen.at(:opening).gills.size} gills"
}

test "the cap stays clear of the border and the chart" (settings: Settings, spread: Spread) {
  set_time_limit(2m)
  pose = staged(dialed(settings), max(spread, Age.button.spread))
  expect pose.skyline().all(at => 45.0 < at.x < 830.0 and at.y > 130.0)
}
