// What the picture shows, on the screen and in a printout.
import ./figures/growth
import ./figures/marks { Finish, Marks }
import ./figures/plate
import ./sheet { Ground, Sheet }
import ./specimen { Specimen, Spread }

pub type Subject = plate(Specimen, Sheet) | growth(Specimen, Spread, Ground)

pub fn Subject.draw(self, finish: Finish) -> Marks {
  match self {
    :plate(specimen, sheet) => plate.draw(specimen, sheet, finish)
    :growth(specimen, spread, ground) => growth.draw(specimen, spread, ground, finish)
  }
}

pub fn Subject.sheet(self) -> Sheet {
  match self {
    :plate(_, sheet) => sheet
    :growth(_, _, ground) => growth.sheet_for(ground)
  }
}
