// Where things are on a wide Classic, in its units. These are written out by hand, and never taken
// from the layout, so that a test notices if a figure moves.
import ./plane { point }

pub const width = 1600.0

// The middles of the plate's three studies, and the radius of the chart and of the print.
pub const section_middle = point(310.0, 868.0)
pub const chart_middle = point(815.0, 868.0)
pub const print_middle = point(1290.0, 868.0)
pub const disc_radius = 150.0

// The chart in Watch it grow, whose radius is this in old age.
pub const growth_chart_middle = point(1170.0, 600.0)
pub const growth_chart_radius = 330.0
