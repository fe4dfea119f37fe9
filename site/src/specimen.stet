// Grows a design through its five ages.
import ./design { Design }
import ./gills { Girth, Spacing, Underside }
import ./veil { Patch, patches }

// `spread` is how far the rim has come from the stem, in thousandths of the whole way.
pub table Age | label: Str | spread: Spread {
  button      | "Button"   | 170
  young       | "Young"    | 330
  opening     | "Opening"  | 600
  mature      | "Mature"   | 860
  elder       | "Old"      | 1000
}

pub type Spread = Int where 0 <= it <= 1000

pub type Specimen {
  pub readonly design: Design,
  pub readonly veil: List<Patch>,
  undersides: List<Underside>,
}
  claim @undersides.size == Age.all.size
  // Each age has the chosen spacing, and a cap of the size that's drawn.
  claim every age: Age {
    @undersides[Int(age)].spacing == @design.get(:gill_spacing) * 100
      and @undersides[Int(age)].girth == girth_at(@design, age.spread)
  }
  // Every gill at one age is still there at the next.
  claim every i in 1..@undersides.size {
    every gill in @undersides[i - 1].gills { @undersides[i].gills.has(gill) }
  }

pub fn grow(design: Design) -> Specimen {
  claim result.design == design

  spacing: Spacing = design.get(:gill_spacing) * 100
  var underside = Underside(spacing, design.number)
  var undersides = List<Underside>()
  for age in Age.all {
    underside.grow_to(girth_at(design, age.spread))
    undersides.push(underside)
  }

  Specimen { design, veil: patches(design).map(patch => patch.frayed()), undersides }
}

pub fn Specimen.at(self, age: Age) -> read Underside { @undersides[Int(age)] }

// The gills at any moment from the button on.
pub fn Specimen.partway(self, spread: Spread) -> Underside {
  var underside = copy @at(:button)
  underside.grow_to(girth_at(@design, spread))
  underside
}

pub fn age_reached(spread: Spread) -> Age {
  Age.all.last_where(age => age.spread <= spread) else :button
}

// How many gills reach the stem. Those started before the cap was any wider than it.
pub fn Specimen.long_gills(self) -> Int {
  @at(:button).gills.count(gill => gill.start <= stem_girth(@design))
}

pub fn stem_girth(design: Design) -> Girth { girth_at(design, 0) }

pub fn girth_at(design: Design, spread: Spread) -> Girth {
  stem = design.get(:stem_width)
  micrometers_across = stem * 1000 + (design.get(:cap_width) - stem) * spread
  micrometers_across * 355 / 113  // That's pi, to seven digits.
}
