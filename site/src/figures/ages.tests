import ../design { PlateNumber }
import ../samples { Settings, dialed }
import ../specimen { grow }

test "the caps stand apart, inside the border and above the ground" (
  settings: Settings,
  number: PlateNumber,
) {
  set_time_limit(2m)
  var taken_up_to = 50.0
  for pose in line_up(dialed(settings, number: number)) {
    outline = pose.skyline() + pose.rim()
    expect outline.all(at => taken_up_to < at.x < 1550.0 and 150.0 < at.y < ground_y + 10.0)
    taken_up_to = outline.map(at => at.x).max() else panic("no outline")
  }
}

test "each age is drawn with a blade for each of its own gills" {
  specimen = grow(Design())

  // Under a cap, only the blades are shaded out from the middle.
  counts = draw(specimen, :wash).filter_map(mark => {
    :inside(_, marks) = mark else return none
    if not marks.any(inner => inner is :inside(_, _)) { return none }  // It has no stem in it.
    some(marks.count(inner => inner is :fill(_, :radial(_, _, _))))
  })

  expect counts == Age.all.map(age => specimen.at(age).gills.size)
}

test "the scale bar measures the old cap at its 110 mm" {
  :stroke(lines, _, _) = draw(grow(Design()), :wash)[0] else panic("the scale bar comes first")
  three_cm = lines[0][3].x - lines[0][0].x
  rim = line_up(Design())[4].near_rim()
  expect (30.0 * (rim[0] - rim[rim.size - 1]).length() / three_cm).is_near(110.0, 0.2)
}
