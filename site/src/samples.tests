// Designs for tests.
import random
import ./design { Design, Dial, PlateNumber }
import ./link
import ./sheet { Ground, Margin, Paper, Sheet, WayUp }
import ./specimen { Age, Spread }

// How far each dial is turned, from 0 at its low end to 255 at its high one.
pub type Settings = [u8; 11]

pub fn dialed(settings: Settings, number: PlateNumber = 1) -> Design {
  var design = Design()
  design.number = number
  for i, dial in Dial.all {
    design.turn(dial, dial.low + (dial.high - dial.low) * settings[i] / 255)
  }

  design
}

// Generated numbers lean toward a few values, so this spreads them over all the dials. A third of
// those are at an end.
fn any_design(edit dice: random.Rng, number: PlateNumber) -> Design {
  var settings = [u8(0); 11]
  for edit setting in settings { setting = u8((dice.below(384) - 64).clamp(0, 255)) }
  dialed(settings, number: number)
}

pub fn seeded(seed: u32) -> Design {
  var dice = random.new(Int(seed))
  number: PlateNumber = 1 + dice.below(999)
  any_design(edit dice, number)
}

// A design with every dial at one end or the other, and with or without a veil and a dark card.
pub fn extreme(seed: u32) -> Design {
  var dice = random.stream(Int(seed), 2), design = seeded(seed)
  for dial in Dial.all {
    design.turn(dial, if dice.chance(0.5) { dial.low } else { dial.high })
  }

  design.has_veil = dice.chance(0.5)
  design.spores = if dice.chance(0.5) { :white } else { :purple }
  design
}

// A design, and a moment of its growth.
pub fn seeded_moment(seed: u32, number: PlateNumber) -> (Design, Spread) {
  var dice = random.stream(Int(seed), number)
  design = any_design(edit dice, number)
  (design, Age.button.spread + dice.below(1001 - Age.button.spread))
}

// The usual design with the three dials that decide its gills at their ends, in all eight ways.
pub fn gill_extremes() -> List<Design> {
  List.filled_by(8, ends => {
    var design = Design()
    for i, dial in [Dial.cap_width, Dial.stem_width, Dial.gill_spacing] {
      design.turn(dial, if ((ends >> i) & 1) == 0 { dial.low } else { dial.high })
    }

    design
  })
}

pub const scarlet = "27_scarlet_rust_veil_ring_110_45_20_35_115_16_55_25_40_20_45"
pub const small = "27_scarlet_rust_veil_ring_50_45_20_35_50_6_55_25_40_20_45"
pub const huge = "27_ivory_white_veil_ring_160_100_100_100_200_30_100_100_20_100_100"

// The codes of mushrooms whose patches are large enough to wrap well round the cap.
pub const largest_patches = "27_scarlet_rust_veil_ring_110_45_20_35_115_16_55_25_40_20_100"
pub const large_patches = "27_scarlet_rust_veil_ring_110_45_20_35_115_16_55_25_40_20_80"
pub const leaning = "52_scarlet_purple_veil_ring_105_34_18_92_136_19_45_-70_45_23_99"
pub const stout_funnel = "41_scarlet_green_veil_ring_50_0_-100_100_50_30_100_0_80_100_100"

pub fn coded(code: Str) -> Design { link.read(code, "") else panic("the code is damaged") }

pub fn every_sheet() -> List<Sheet> {
  var sheets = List<Sheet>()
  for paper in Paper.all {
    for way_up in WayUp.all {
      for ground in Ground.all {
        for wants_life_size in [false, true] {
          sheets += Margin.all.map(margin => Sheet {
            paper,
            margin,
            way_up,
            ground,
            wants_life_size,
          })
        }
      }
    }
  }

  sheets
}
