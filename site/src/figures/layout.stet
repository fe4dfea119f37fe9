// Works out where the eight figures go, and at what scales. A scale is in units to the millimeter.
import ../design { Design }
import ../form { Form }
import ../life_size { Fraction, million }
import ../plane { Point, Rect, mix, point }
import ../sheet { Margin, Paper, Sheet, WayUp }
import ../specimen { Age }
import ./frame
import ./portrait { Reach }
import ./section

// A row's spare width is shared among its ages, and this much of a share goes between two of them.
const between_ages = 0.95

// Two feet are at least this far apart, so that their captions fit.
const caption_pitch = 120.0

// A row of ages has at least this much room below the ground, for the fronts of their feet.
const toe_room = 27.0

// Over short mushrooms, the fern is given this much height if there's any to spare.
const fern_headroom = 440.0

// How far below its row a caption's title has its baseline.
const age_title_drop = 37.0
const study_title_drop = 33.0

// The captions take this much under a row, which is a little past their last baseline. A study's
// own bar adds a line, and then there's a gap before the next row.
const age_captions = age_title_drop + frame.detail_drop + 9.0
const study_captions = study_title_drop + frame.detail_drop + 6.0
const study_bars = frame.bar_drop - frame.detail_drop
const row_gap = 24.0

// `at` is an age's foot, or a study's middle.
pub data Place { at: Point, scale: F64, caption_y: F64 }

pub fn Place.caption_at(self) -> Point { point(@at.x, @caption_y) }

// `headroom` is how far the first row may rise above its ground. `stated` is the scale that all
// the figures share, if they do.
pub data Layout {
  field: Rect,
  ages: List<Place>,
  section: Place,
  chart: Place,
  print: Place,
  headroom: F64,
  stated: Fraction?,
}

// How large a mushroom's figures are, in millimeters. The chart and the print are `disc` across.
data Sizes { ages: List<Reach>, section: Point, disc: F64 }

fn measure(design: Design) -> Sizes {
  Sizes {
    ages: Age.all.map(age => portrait.reach(Form(design, age.spread))),
    section: section.extent(design),
    disc: F64(design.get(:cap_width)),
  }
}

fn breadth(row: [Reach]) -> F64 { total(row.map(age => age.left + age.right)) }

fn height(row: [Reach]) -> F64 {
  row.map(age => age.up).max() else panic("a row is never empty")
}

fn depth(row: [Reach]) -> F64 {
  row.map(age => age.down).max() else panic("a row is never empty")
}

fn total(lengths: [F64]) -> F64 {
  var sum = 0.0
  for length in lengths { sum += length }
  sum
}

// The ways to set out the studies. Their places and their greatest widths are shares of the field's
// width, which is 1420 on a wide Classic. A stack has the section in a row of its own.
table Studies | section_x: F64 | chart_x: F64 | print_x: F64 | section_width: F64
    | disc_width: F64 {
  wide_row   | 220.0 / 1420.0 | 725.0 / 1420.0 | 1200.0 / 1420.0 | 420.0 / 1420.0 | 0.29
  narrow_row | 0.145          | 0.49           | 0.85            | 0.3            | 0.32
  stack      | 0.5            | 0.26           | 0.74            | 0.6            | 0.44
}

// The figures are either sized to fit, with a bar under each study, or all at one stated scale.
// Each age has at least `elbow_room` of its row, beside its own width. At a stated scale they may
// stand closer, since that can save stepping down to a smaller one.
table Sizing | elbow_room: F64 | bar_room: F64 {
  to_fit     | 56.0            | study_bars
  to_life    | 30.0            | 0.0
}

// A candidate, which says what goes in each row and not how large it is.
data Arrangement { rows: List<List<Reach>>, studies: Studies, sizing: Sizing }

// How far it is from the bottom of a row of studies to the top of the next.
fn Arrangement.under_studies(self) -> F64 { study_captions + @sizing.bar_room + row_gap }

// How much of the field's height is left for figures by the captions and the gaps.
fn Arrangement.free_height(self, field: Rect) -> F64 {
  study_rows = if @studies == :stack { 2.0 } else { 1.0 }
  field.height()
    + row_gap
    - F64(@rows.size) * (age_captions + row_gap)
    - study_rows * @under_studies()
}

// The largest scale at which the ages fit a space, apart from their captions. They share its
// height with `others`, which is in millimeters at the same scale.
fn Arrangement.largest_ages(self, wide: F64, tall: F64, others: F64 = 0.0) -> F64 {
  (heights, count) = (total(@rows.map(row => height(row))) + others, F64(@rows.size))
  var scale = (tall - count * toe_room) / heights
  for row in @rows {
    scale = min(scale, tall / (heights + count * depth(row)))
    scale = min(scale, largest_abreast(row, wide, @sizing.elbow_room))
  }

  scale
}

fn largest_abreast(row: [Reach], wide: F64, elbow: F64) -> F64 {
  count = F64(row.size)
  var scale = (wide - count * elbow) / breadth(row)
  for i in 1..row.size {
    // As the row grows, two narrow neighbors lose more of the space between them than they gain.
    closing = between_ages * breadth(row) / count - row[i - 1].right - row[i].left
    if closing > 0.0 {
      scale = min(scale, (between_ages * wide / count - caption_pitch) / closing)
    }
  }

  scale
}

fn Arrangement.age_heights(self, scale: F64) -> List<F64> {
  @rows.map(row => height(row) * scale + max(toe_room, depth(row) * scale))
}

// How tall each row of studies is, given how tall the section and a disc are.
fn Arrangement.study_heights(self, cut: F64, disc: F64) -> List<F64> {
  if @studies == :stack { [cut, disc] } else { [max(cut, disc)] }
}

// How much taller the first row would have to be, to give the fern its usual height.
fn fern_want(age_heights: [F64]) -> F64 { max(fern_headroom + toe_room - age_heights[0], 0.0) }

// A finished answer, which is an arrangement and the scales that it's drawn at.
data Plan {
  arrangement: Arrangement,
  ages_scale: F64,
  section_scale: F64,
  disc_scale: F64,
  stated: Fraction?,
}

fn Plan.age_heights(self) -> List<F64> { @arrangement.age_heights(@ages_scale) }

fn Plan.study_heights(self, sizes: Sizes) -> List<F64> {
  @arrangement.study_heights(sizes.section.y * @section_scale, sizes.disc * @disc_scale)
}

fn Plan.spare_height(self, sizes: Sizes, field: Rect) -> F64 {
  @arrangement.free_height(field) - total(@age_heights() + @study_heights(sizes))
}

// The ways that the ages may be shared among rows.
fn groupings(ages: [Reach], way_up: WayUp) -> List<List<List<Reach>>> {
  match way_up {
    :wide => [[ages]]
    :upright => [[ages[..3], ages[3..]], [ages]]
  }
}

// The ages are as large as they'll go, once the studies have the least that they need. The studies
// then grow into what's left.
fn sized_to_fit(sizes: Sizes, field: Rect, way_up: WayUp) -> Plan {
  (in_row, ages_scale) = fit_ages(sizes.ages, field, way_up)
  (studies, disc) = fit_studies(in_row, in_row.age_heights(ages_scale), sizes, field)
  Plan {
    arrangement: Arrangement { ..in_row, studies },
    ages_scale,
    section_scale: min(
      sizes.section_per_disc() * disc,
      studies.section_width * field.width() / sizes.section.x,
    ),
    disc_scale: disc / sizes.disc,
    stated: none,
  }
}

// The arrangement that has the largest ages over one row of the smallest studies, and their scale.
fn fit_ages(ages: [Reach], field: Rect, way_up: WayUp) -> (Arrangement, F64) {
  studies: Studies = if way_up == :wide { :wide_row } else { :narrow_row }
  fitted = groupings(ages, way_up).map(rows => {
    arrangement = Arrangement { rows, studies, sizing: :to_fit }
    tall = arrangement.free_height(field) - arrangement.least_disc(field)
    (arrangement, arrangement.largest_ages(field.width(), tall))
  })

  fitted.max_by(((_, scale)) => scale) else panic("there's always an arrangement")
}

// How to set out the studies under ages of these heights, and how wide a disc then is. A narrow row
// becomes a stack if there's room for that.
fn fit_studies(
  in_row: Arrangement,
  age_heights: [F64],
  sizes: Sizes,
  field: Rect,
) -> (Studies, F64) {
  least = in_row.least_disc(field)
  room = max(in_row.free_height(field) - (total(age_heights) + fern_want(age_heights)), least)
  stacked = (room - in_row.under_studies()) / (1.0 + sizes.section_per_disc() * sizes.section.y)
  (studies, disc) = if in_row.studies == :narrow_row and stacked >= least {
    (Studies.stack, stacked)
  } else {
    (in_row.studies, room)
  }

  (studies, min(disc, studies.disc_width * field.width()))
}

// The height that the ages must leave for a disc. A wide Classic has 767 to share out, and its
// discs are 300 across.
fn Arrangement.least_disc(self, field: Rect) -> F64 {
  if @studies == :wide_row { @free_height(field) * 300.0 / 767.0 } else { 0.27 * field.width() }
}

// The section's scale for each unit of a disc's width. That makes it no taller than a disc, and at
// most 1.4 times as wide.
fn Sizes.section_per_disc(self) -> F64 { min(1.4 / @section.x, 1.0 / @section.y) }

// Of the plans that allow the largest stated scale, this is the one that best fills the sheet.
fn sized_to_life(sizes: Sizes, sheet: Sheet) -> Plan {
  choices: List<Studies> = if sheet.way_up == :wide { [:wide_row] } else { [:narrow_row, :stack] }
  var plans = List<Plan>()
  for rows in groupings(sizes.ages, sheet.way_up) {
    for studies in choices {
      arrangement = Arrangement { rows, studies, sizing: :to_life }
      stated = life_size.largest_within(arrangement.limit(sizes, sheet))
      scale = stated.share() * sheet.inner_units_per_mm()
      plans.push(Plan {
        arrangement,
        ages_scale: scale,
        section_scale: scale,
        disc_scale: scale,
        stated,
      })
    }
  }

  plans.max_by(plan => (plan.ages_scale, -plan.spare_height(sizes, frame.field(sheet))))
    else panic("there's always a plan")
}

// The largest scale that all eight figures can share on this sheet.
fn Arrangement.limit(self, sizes: Sizes, sheet: Sheet) -> life_size.Limit {
  field = frame.field(sheet)
  studies_mm = total(@study_heights(sizes.section.y, sizes.disc))
  scale = min(
    @largest_ages(field.width(), @free_height(field), others: studies_mm),
    field.width() * min(@studies.section_width / sizes.section.x, @studies.disc_width / sizes.disc),
  )
  (scale / sheet.inner_units_per_mm() * F64(million)).floor().to_int()
    else panic("a figure has no size")
}

pub fn Layout.new(design: Design, sheet: Sheet) -> Layout {
  (sizes, field) = (measure(design), frame.field(sheet))
  plan = if sheet.states_scale() {
    sized_to_life(sizes, sheet)
  } else {
    sized_to_fit(sizes, field, sheet.way_up)
  }

  set_out(plan, sizes, field)
}

// The scale that a plate states, without the work of laying it out.
pub fn stated_scale(design: Design, sheet: Sheet) -> Fraction? {
  if sheet.states_scale() { sized_to_life(measure(design), sheet).stated } else { none }
}

pub fn smallest_life_size_paper(design: Design, way_up: WayUp, margin: Margin) -> Paper? {
  sizes = measure(design)
  life_size.smallest(Paper.all.filter(paper => {
    sheet = Sheet { paper, margin, way_up, wants_life_size: true }
    sheet.states_scale() and sized_to_life(sizes, sheet).stated == life_size.whole
  }))
}

// Spare height goes first to the fern, and then evenly above, between and below the rows.
fn set_out(plan: Plan, sizes: Sizes, field: Rect) -> Layout {
  Arrangement { rows, studies, .. } = plan.arrangement
  (age_heights, study_heights) = (plan.age_heights(), plan.study_heights(sizes))
  spare = plan.spare_height(sizes, field)
  for_fern = min(fern_want(age_heights), spare)
  air = (spare - for_fern) / F64(age_heights.size + study_heights.size + 1)
  var y = field.top + for_fern + air, ages = List<Place>()
  for i, tall in age_heights {
    ages += stand(rows[i], plan.ages_scale, field, y + tall, has_fern: i == 0)
    y += tall + age_captions + row_gap + air
  }

  cut = lay(
    mix(field.left, field.right, studies.section_x),
    y,
    study_heights[0],
    plan.section_scale,
  )
  if studies == :stack {
    y += study_heights[0] + plan.arrangement.under_studies() + air
  }

  last = study_heights[study_heights.size - 1]
  Layout {
    field,
    ages,
    section: cut,
    chart: lay(mix(field.left, field.right, studies.chart_x), y, last, plan.disc_scale),
    print: lay(mix(field.left, field.right, studies.print_x), y, last, plan.disc_scale),
    headroom: ages[0].at.y - field.top,
    stated: plan.stated,
  }
}

// Stands a row of ages side by side, with their toes no lower than `floor`.
fn stand(row: [Reach], scale: F64, field: Rect, floor: F64, has_fern: Bool) -> List<Place> {
  (ground, caption_y) = (floor - max(toe_room, depth(row) * scale), floor + age_title_drop)
  space = (field.width() - breadth(row) * scale) / F64(row.size)
  before = if has_fern { 0.75 } else { 1.0 - between_ages / 2.0 }  // That centers a pair.
  var x = field.left + space * before, places = List<Place>()
  for age in row {
    places.push(Place { at: point(x + age.left * scale, ground), scale, caption_y })
    x += (age.left + age.right) * scale + space * between_ages
  }

  places
}

// Lays a study halfway down its row.
fn lay(x: F64, top: F64, tall: F64, scale: F64) -> Place {
  Place { at: point(x, top + tall / 2.0), scale, caption_y: top + tall + study_title_drop }
}
