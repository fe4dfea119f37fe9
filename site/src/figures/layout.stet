// Works out where the eight figures go, and at what scales. A scale is in units to the millimeter.
import ../design { Design }
import ../form { Form }
import ../plane { Point, Rect, point }
import ../sheet { Sheet }
import ../specimen { Age }
import ./frame
import ./portrait { Reach }
import ./section

// Each age has at least this much of its row, beside its own width, so that its caption fits.
const elbow_room = 56.0

// A row of ages has at least this much room below the ground, for the fronts of their feet.
const toe_room = 27.0

// The captions take this much under a row, and then there's a gap before the next.
const age_captions = 71.0
const study_captions = 88.0
const row_gap = 24.0

// `at` is an age's foot, or a study's middle.
pub data Place { at: Point, scale: F64, caption_y: F64 }

pub fn Place.caption_at(self) -> Point { point(@at.x, @caption_y) }

// `headroom` is how far the first row may rise above its ground.
pub data Layout {
  field: Rect,
  ages: List<Place>,
  section: Place,
  chart: Place,
  print: Place,
  headroom: F64,
}

// How large a mushroom's figures are, in millimeters. The chart and the print are `disc` across.
data Sizes { ages: List<Reach>, section: Point, disc: F64 }

fn measure(design: Design) -> Sizes {
  Sizes {
    ages: Age.all.map(age => portrait.reach(Form(design, age.spread))),
    section: section.extent(design),
    disc: F64(design.get(:cap_width)),
  }
}

fn breadth(row: [Reach]) -> F64 { total(row.map(age => age.left + age.right)) }

fn height(row: [Reach]) -> F64 {
  row.map(age => age.up).max() else panic("a row is never empty")
}

fn depth(row: [Reach]) -> F64 {
  row.map(age => age.down).max() else panic("a row is never empty")
}

fn total(lengths: [F64]) -> F64 {
  var sum = 0.0
  for length in lengths { sum += length }
  sum
}

// Every sheet is shared out in the proportions that Classic has.
pub fn Layout.new(design: Design, sheet: Sheet) -> Layout {
  (sizes, field) = (measure(design), frame.field(sheet))
  free = field.height() - age_captions - row_gap - study_captions
  study_height = free * 300.0 / 767.0
  band = free - study_height
  across = [220.0, 725.0, 1200.0].map(x => field.left + field.width() * x / 1420.0)
  scale = min(
    (field.width() - 5.0 * elbow_room) / breadth(sizes.ages),
    min((band - toe_room) / height(sizes.ages), band / (height(sizes.ages) + depth(sizes.ages))),
  )
  section_scale =
    min(field.width() * 420.0 / 1420.0 / sizes.section.x, study_height / sizes.section.y)
  floor = field.bottom - study_captions
  ages = stand(sizes.ages, scale, field, field.top + band)
  Layout {
    field,
    ages,
    section: lay(across[0], floor, study_height, section_scale),
    chart: lay(across[1], floor, study_height, study_height / sizes.disc),
    print: lay(across[2], floor, study_height, study_height / sizes.disc),
    headroom: ages[0].at.y - field.top,
  }
}

// Stands a row of ages side by side, with their toes no lower than `floor`.
fn stand(row: [Reach], scale: F64, field: Rect, floor: F64) -> List<Place> {
  ground = floor - max(toe_room, depth(row) * scale)
  space = (field.width() - breadth(row) * scale) / F64(row.size)
  var x = field.left + space * 0.75, places = List<Place>()
  for age in row {
    places.push(Place { at: point(x + age.left * scale, ground), scale, caption_y: floor + 37.0 })
    x += (age.left + age.right) * scale + space * 0.95
  }

  places
}

// Lays a study in the middle of a row that's `tall`, and ends at `floor`.
fn lay(x: F64, floor: F64, tall: F64, scale: F64) -> Place {
  Place { at: point(x, floor - tall / 2.0), scale, caption_y: floor + 33.0 }
}
