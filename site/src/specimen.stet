// Grows a design through its five ages.
import ./design { Design }
import ./gills { Girth, Spacing, Underside, grow_alike }
import ./veil { Patch, patches }

// `spread` is how far the rim has come from the stem, in thousandths of the whole way.
pub table Age | label: Str | spread: Spread {
  button      | "Button"   | 170
  young       | "Young"    | 330
  opening     | "Opening"  | 600
  mature      | "Mature"   | 860
  elder       | "Old"      | 1000
}

// The five ages are five different sizes, in order.
claim every i in 1..Age.all.size { Age.all[i - 1].spread < Age.all[i].spread }

pub type Spread = Int where 0 <= it <= 1000

pub type Specimen {
  pub readonly design: Design,
  pub readonly veil: List<Patch>,
  undersides: List<Underside>,
}
  claim @undersides.size == Age.all.size
  // Each age has the chosen spacing, and a cap of the size that's drawn.
  claim every age: Age {
    @undersides[Int(age)].spacing == @design.get(:gill_spacing) * 100
      and @undersides[Int(age)].seed == @design.number
      and @undersides[Int(age)].girth == girth_at(@design, age.spread)
  }
  // Every gill at one age is still there at the next.
  claim every i in 1..@undersides.size {
    every gill in @undersides[i - 1].gills { @undersides[i].gills.has(gill) }
  }

pub fn grow(design: Design) -> Specimen {
  claim result.design == design

  spacing: Spacing = design.get(:gill_spacing) * 100
  var underside = Underside(spacing, design.number)
  var undersides = List<Underside>()
  for age in Age.all {
    underside.grow_to(girth_at(design, age.spread))
    undersides.push(underside)
  }

  Specimen { design, veil: patches(design).map(patch => patch.frayed()), undersides }
}

pub fn Specimen.at(self, age: Age) -> read Underside { @undersides[Int(age)] }

// The gills at any moment from the button on.
pub fn Specimen.partway(self, spread: Spread) -> Underside {
  claim result.spacing == @design.get(:gill_spacing) * 100 and result.seed == @design.number
  claim result.girth == girth_at(@design, max(spread, Age.button.spread))
  claim never panics

  var underside = copy @at(:button)
  underside.grow_to(girth_at(@design, spread))
  underside
}

// The growth that's watched passes through just the gills of the plate's five ages.
pub proof fn growth_meets_each_age(specimen: Specimen, age: Age) {
  claim specimen.partway(age.spread) == specimen.at(age)

  grow_alike(specimen.partway(age.spread), specimen.at(age))
}

// No gill moves or goes while it's watched, and a new one starts only beyond the earlier rim.
pub proof fn growth_keeps_its_gills(specimen: Specimen, from: Spread, to: Spread) {
  require from <= to

  spec earlier = specimen.partway(from)
  spec later = specimen.partway(to)
  claim every gill in earlier.gills { later.gills.has(gill) }
  claim every gill in later.gills { earlier.gills.has(gill) or gill.start > earlier.girth }

  grow_alike(earlier, later)
}

pub fn age_reached(spread: Spread) -> Age {
  Age.all.last_where(age => age.spread <= spread) else :button
}

// How many gills reach the stem. Those started before the cap was any wider than it.
pub fn Specimen.long_gills(self) -> Int {
  @at(:button).gills.count(gill => gill.start <= stem_girth(@design))
}

pub fn stem_girth(design: Design) -> Girth { girth_at(design, 0) }

pub fn girth_at(design: Design, spread: Spread) -> Girth {
  // The other claims measure a cap with this, so it's held to the dials. A cap starts as wide as
  // its stem and ends at the chosen width. A millimeter across is 3141.59 micrometers round.
  claim if spread == 0 { is_girth_of(result, design.get(:stem_width)) }
  claim if spread == Age.elder.spread { is_girth_of(result, design.get(:cap_width)) }

  stem = design.get(:stem_width)
  micrometers_across = stem * 1000 + (design.get(:cap_width) - stem) * spread
  micrometers_across * 355 / 113  // That's pi, to seven digits.
}

spec fn is_girth_of(girth: Int, millimeters_across: Int) -> Bool {
  (100 * girth - 314_159 * millimeters_across).abs() <= 100
}

pub proof fn cap_keeps_widening(design: Design, from: Spread, to: Spread) {
  require from < to
  claim girth_at(design, from) < girth_at(design, to)
}
