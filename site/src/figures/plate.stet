// Lays out the whole plate.
import ../plane { point }
import ../sheet { Sheet }
import ../specimen { Specimen }
import ../spore_print { rays }
import ./ages
import ./chart
import ./disc { Disc }
import ./dust
import ./marks { Finish, Marks }
import ./section
import ./frame { caption }

// The three studies stand in a row under the five ages.
const study_y = 868.0
const study_radius = 150.0
const study_caption_y = 1058.0

pub fn draw(specimen: Specimen, sheet: Sheet, finish: Finish) -> Marks {
  frame.draw(specimen.design, sheet)
    + ages.draw(specimen, finish)
    + section_study(specimen, 310.0)
    + gill_study(specimen, 815.0)
    + print_study(specimen, 1290.0, finish)
}

fn section_study(specimen: Specimen, x: F64) -> Marks {
  section.draw(specimen, point(x, study_y), point(420.0, 2.0 * study_radius))
    + caption(point(x, study_caption_y), "6. Cut section", "mature, with the stem trimmed")
}

fn gill_study(specimen: Specimen, x: F64) -> Marks {
  long = specimen.long_gills()
  short = specimen.at(:elder).gills.size - long
  chart.draw(specimen.design, specimen.at(:elder), study_disc(specimen, x)) + caption(
    point(x, study_caption_y),
    "7. The gills, inked by age",
    "{long} long and {short} short",
  )
}

fn print_study(specimen: Specimen, x: F64, finish: Finish) -> Marks {
  dust.draw(specimen, study_disc(specimen, x), finish)
    + caption(point(x, study_caption_y), "8. Spore print", "{rays(specimen).size} rays")
}

fn study_disc(specimen: Specimen, x: F64) -> Disc {
  Disc { middle: point(x, study_y), radius: study_radius, girth: specimen.at(:elder).girth }
}
