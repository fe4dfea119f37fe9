// Draws a cap from below, with each gill in the ink of the age by which it had started.
import colors { Color, rgb }
import ../design { Design }
import ../gills { Gill, Underside }
import ../plane { Outline, Point, circle }
import ../specimen { Age, girth_at, stem_girth }
import ./disc { Disc, radians }
import ./marks { Mark, Marks, blend, cream, ink, inked, thinned, umber }

table ink_of(age: Age) -> Color {
  :button  => ink
  :young   => rgb(44, 88, 150)
  :opening => rgb(58, 132, 78)
  :mature  => rgb(206, 142, 22)
  :elder   => rgb(196, 48, 36)
}

// This one is measured by a scale bar, so its band of the cap's color and all its ink are inside
// the rim. The band is pale, to let the newest gills show.
pub fn draw(design: Design, underside: Underside, disc: Disc) -> Marks {
  rim = disc.radius_of(underside.girth)
  edge = circle(disc.middle, rim)
  [
    :fill([edge], :flat(blend(cream, design.pigment.color, 0.3))),
    :fill([circle(disc.middle, 0.95 * rim)], :flat(cream)),
    :inside(edge, [Mark.stroke([edge], ink, 1.1)] + gills_and_stem(design, underside, disc)),
  ]
}

// This one has a band of the cap's full color outside the rim.
pub fn draw_banded(design: Design, underside: Underside, disc: Disc) -> Marks {
  rim = disc.radius_of(underside.girth)
  inked(circle(disc.middle, rim + 5.0), :flat(design.pigment.color))
    + inked(circle(disc.middle, rim), :flat(cream), width: 0.6)
    + gills_and_stem(design, underside, disc)
}

fn gills_and_stem(design: Design, underside: Underside, disc: Disc) -> Marks {
  rim = disc.radius_of(underside.girth)
  var marks = Marks()

  // A line is never so thick that it touches the next, which may be under half the spacing away.
  width = min(disc.radius / 90.0, 1.7 * disc.radius_of(underside.spacing))
  for age in Age.all {
    earlier_rim = disc.radius_of(girth_at(design, age.spread))
    if earlier_rim < rim {
      marks.push(:stroke([circle(disc.middle, earlier_rim)], thinned(ink_of(age), 0.45), 0.7))
    }

    gills = underside.gills.filter(gill => first_age(design, gill) == age)
    marks.push(:stroke(gills.map(gill => line(gill, disc, rim)), ink_of(age), width))
  }

  marks + inked(
    circle(disc.middle, disc.radius_of(stem_girth(design))),
    :flat(blend(cream, umber, 0.12)),
  )
}

// A dot of an age's ink, as a key to the chart.
pub fn key(age: Age, at: Point) -> Marks { [:dots([at], ink_of(age), 5.0)] }

fn first_age(design: Design, gill: Gill) -> Age? {
  Age.all.first_where(age => gill.start <= girth_at(design, age.spread))
}

fn line(gill: Gill, disc: Disc, rim: F64) -> Outline {
  [disc.at(disc.radius_of(gill.start), radians(gill.angle)), disc.at(rim, radians(gill.angle))]
}
