// Helpers that read the painted canvas, as someone with a hand lens would.
import math { tau }
import test_tabs { BrowserTab, TestColor, css }
import ./plane { Point, polar }

// The colors at these points of the sheet, which is 1600 wide.
pub fn colors_at(tab: BrowserTab, points: [Point]) -> List<TestColor> {
  scale = tab.bounding_box(css("canvas")).width / 1600.0
  points.map(at => tab.color_at(css("canvas"), at.x * scale, at.y * scale))
}

// How many dark stripes a walk round this circle crosses.
pub fn stripes_round(tab: BrowserTab, middle: Point, radius: F64, steps: Size) -> Int {
  walk = List.filled_by(steps, i => middle + polar(radius, tau * F64(i) / F64(steps)))
  lights = colors_at(tab, walk).map(color => min(color.r, min(color.g, color.b)))

  // The very lightest and darkest are left out, since those may be single grains of dust.
  halfway = (lights.sorted()[steps / 7] + lights.sorted()[steps - steps / 7]) / 2
  var stripes = 0
  for i, light in lights {
    if light >= halfway and lights[(i + 1) % steps] < halfway { stripes += 1 }
  }

  stripes
}
