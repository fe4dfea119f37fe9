// Draws the whole plate.
import ../plane { point }
import ../sheet { Sheet }
import ../specimen { Specimen }
import ../spore_print { rays }
import ../words
import ./ages
import ./chart
import ./disc { Disc }
import ./dust
import ./frame { caption, caption_bar, scale_bar }
import ./layout { Layout, Place }
import ./marks { Finish, Marks }
import ./section

pub fn draw(specimen: Specimen, sheet: Sheet, finish: Finish) -> Marks {
  layout = Layout(specimen.design, sheet)
  var marks = ages.backdrop(specimen.design, layout)
  for figure in figures(specimen, layout, finish) { marks += figure }
  frame.around(marks + captions(specimen, layout) + bars(layout, sheet), specimen.design, sheet)
}

fn figures(specimen: Specimen, layout: Layout, finish: Finish) -> List<Marks> {
  ages.draw(specimen, layout, finish) + [
    section.draw(specimen, layout.section.at, layout.section.scale),
    chart.draw(specimen.design, specimen.at(:elder), disc_at(specimen, layout.chart)),
    dust.draw(specimen, disc_at(specimen, layout.print), finish),
  ]
}

fn disc_at(specimen: Specimen, place: Place) -> Disc {
  radius = F64(specimen.design.get(:cap_width)) / 2.0 * place.scale
  Disc { middle: place.at, radius, girth: specimen.at(:elder).girth }
}

fn captions(specimen: Specimen, layout: Layout) -> Marks {
  long = specimen.long_gills()
  short = specimen.at(:elder).gills.size - long
  ages.captions(specimen, layout)
    + caption(layout.section.caption_at(), "6. Cut section", "mature, with the stem trimmed")
    + caption(
      layout.chart.caption_at(),
      "7. The gills, inked by age",
      "{long} long and {short} short",
    )
    + caption(layout.print.caption_at(), "8. Spore print", "{rays(specimen).size} rays")
}

fn bars(layout: Layout, sheet: Sheet) -> Marks {
  if layout.stated is some(scale) {
    return frame.stated_bar(words.statement(scale, sheet.paper), sheet, layout.ages[0].scale)
  }

  // The ages' bar is in the corner above them, and each study's is under its caption.
  scale_bar(point(layout.field.left, layout.field.top + 4.0), layout.ages[0].scale)
    + [layout.section, layout.chart, layout.print].flat_map(
      study => caption_bar(study.caption_at(), study.scale)
    )
}
