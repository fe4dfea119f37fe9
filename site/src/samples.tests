// Designs for generated tests.
import ./design { Design, Dial, PlateNumber }

// How far each dial is turned, from 0 at its low end to 255 at its high one.
pub type Settings = [u8; 11]

pub fn dialed(settings: Settings, number: PlateNumber = 1) -> Design {
  var design = Design()
  design.number = number
  for i, dial in Dial.all {
    design.turn(dial, dial.low + (dial.high - dial.low) * settings[i] / 255)
  }

  design
}
