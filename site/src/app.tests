import test_tabs { open_tab }
import ./design { Design }
import ./looking { stripes_round }
import ./plane { point }
import ./specimen { grow }

test "the painted spore print has a ray for each gap of the oldest cap" with test_tabs {
  tab = open_tab("/")
  tab.resize(1280, 1000, pixel_ratio: 2.0)
  expect stripes_round(tab, point(1290.0, 868.0), 146.0, 900)
    == grow(Design()).at(:elder).gaps().size
}
