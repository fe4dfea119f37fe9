// How gills fill in as a cap widens. Everything here is a whole number, so that the rules are
// exact. Lengths are in micrometers, and a cap's size is its girth, which is the length of its rim.
import random

// Angles are in ticks, of which this many go round the cap.
pub const full_turn = 1_000_000

pub type Spacing = Int where 1000 <= it <= 10_000
pub type Girth = Int where 0 <= it <= 1_000_000
pub type Angle = Int where 0 <= it <= full_turn

// A gill runs straight out to the rim, from where the rim was when the gill started.
pub data Gill { angle: Angle, start: Girth }

// The space between two neighboring gills.
pub data Gap { from: Angle, to: Angle }

// Whether the gap is wider than `spacing`, measured along a rim of this girth.
fn Gap.passes(self, spacing: Spacing, girth: Girth) -> Bool {
  (@to - @from) * girth > spacing * full_turn
}

// Where a gill would start in this gap, which is a little off its middle.
fn Gap.split_angle(self, seed: Int) -> Angle {
  var dice = random.stream(seed, @from + @to)
  percent = 44 + dice.below(13)
  @from + (@to - @from) * percent / 100
}

// The gap that follows a gill. The last one closes the circle, back at the first gill. Only the
// proof passes an `end`, for a list that's half built.
pub fn gap_after(gills: [Gill], index: Int, end: Angle = full_turn) -> Gap {
  require 0 <= index < gills.size

  to = if index + 1 < gills.size { gills[index + 1].angle } else { end }
  Gap { from: gills[index].angle, to }
}

// The gills under a cap at one moment of its life.
pub type Underside {
  pub readonly spacing: Spacing,
  pub readonly girth: Girth,
  pub readonly gills: List<Gill>,
  pub readonly seed: Int,
}
  claim @girth >= @spacing and @gills.first() == first_gill
  claim every gill in @gills { gill.start <= @girth and gill.angle < full_turn }
  // No two gills are in the same place.
  claim are_in_order(@gills)
  // A new gill starts only where the gap between its neighbors passes the chosen width.
  claim every gill in @gills { had_room(gill, @gills, @spacing) }
  // The rim is never left with a bald stretch.
  claim every i in 0..@gills.size { not is_wider(gap_after(@gills, i), @spacing, @girth) }
  // The spacing and the seed settle every gill, whatever the steps by which the cap grew.
  claim every gill in @gills { is_on_time(gill, @spacing, @seed) }
  claim every i in 0..@gills.size { is_on_course(gap_after(@gills, i), @spacing, @seed) }

spec fn are_in_order(gills: [Gill]) -> Bool {
  every j in 0..gills.size {
    every i in 0..j { gills[i].angle < gills[j].angle }
  }
}

// Whether, of the gills that were there when this one started, any two on either side of it were
// more than `spacing` apart. The first gill is on its right too, a full turn on.
spec fn had_room(gill: Gill, gills: [Gill], spacing: Int) -> Bool {
  every left in gills {
    if left.start <= gill.start and left.angle < gill.angle {
      is_wider(Gap { from: left.angle, to: full_turn }, spacing, gill.start)
        and every right in gills {
          if right.start <= gill.start and gill.angle < right.angle {
            is_wider(Gap { from: left.angle, to: right.angle }, spacing, gill.start)
          }
        }
    }
  }
}

// The claims measure a gap with this, so that they don't rest on the code's `Gap.passes`.
spec fn is_wider(gap: Gap, spacing: Int, girth: Int) -> Bool {
  (gap.to - gap.from) * girth > spacing * full_turn
}

// The girth at which a gill is due at `angle`, if this gap is split again and again until one is
// there. A gap that's too narrow to split is due only at a girth that no cap reaches.
spec fn due_at(angle: Int, gap: Gap, spacing: Spacing, seed: Int) -> Int {
  decreases max(gap.to - gap.from, 0)
  claim if gap.from < gap.to { is_wider(gap, spacing, result) }

  middle = gap.split_angle(seed)
  if angle == middle or not (gap.from < middle < gap.to) {
    return spacing * full_turn / max(gap.to - gap.from, 1) + 1
  }

  half = if angle < middle { Gap { ..gap, to: middle } } else { Gap { ..gap, from: middle } }
  due_at(angle, half, spacing, seed)
}

spec fn is_on_time(gill: Gill, spacing: Spacing, seed: Int) -> Bool {
  gill.start == if gill.angle == 0 { 0 } else { due_at(gill.angle, first_gap, spacing, seed) }
}

// Whether splitting this gap gives the gills that splitting the first one would put there.
spec fn is_on_course(gap: Gap, spacing: Spacing, seed: Int) -> Bool {
  every angle in gap.from + 1..gap.to {
    due_at(angle, gap, spacing, seed) == due_at(angle, first_gap, spacing, seed)
  }
}

const first_gap = Gap { from: 0, to: full_turn }
const first_gill = Gill { angle: 0, start: 0 }

// A cap begins as a speck with one gill, so every other gill has to start by the rule.
pub fn Underside.new(spacing: Spacing, seed: Int) -> Underside {
  Underside { spacing, girth: spacing, gills: [first_gill], seed }
}

pub fn Underside.gaps(self) -> List<Gap> {
  claim result.size == @gills.size
  claim every i, gap in result { gap == gap_after(@gills, i) }

  List.filled_by(@gills.size, i => gap_after(@gills, i))
}

// Widens the cap to `girth`. A cap never shrinks, so a smaller one changes nothing.
pub fn Underside.grow_to(edit self, girth: Girth) {
  claim @girth == max(old @girth, girth) and @spacing == old @spacing and @seed == old @seed
  claim every gill in old @gills { @gills.has(gill) }
  claim never panics
  claim terminates

  while @girth < girth { @widen(min(girth, @girth + @girth / 2)) }
}

// One step of growth, which is small enough that no gap needs two new gills.
fn Underside.widen(edit self, girth: Girth) {
  proved require @girth < girth <= @girth + @girth / 2
  claim @girth == girth and @spacing == old @spacing and @seed == old @seed
  claim every gill in old @gills { @gills.has(gill) }

  @gills = @filled_in(girth)
  @girth = girth
}

// The gills, with one more in each gap that would be too wide at `girth`.
fn Underside.filled_in(self, girth: Girth) -> List<Gill> {
  proved require @girth < girth <= @girth + @girth / 2
  claim result.first() == first_gill and are_in_order(result)
  claim every gill in result { gill.start <= girth and gill.angle < full_turn }
  claim every gill in @gills { result.has(gill) }
  claim every i in 0..result.size { not is_wider(gap_after(result, i), @spacing, girth) }
  claim every gill in result { is_on_time(gill, @spacing, @seed) }
  claim every i in 0..result.size { is_on_course(gap_after(result, i), @spacing, @seed) }
  claim every gill in result {
    if gill.start <= @girth { @gills.has(gill) }
  }

  // Each new gill started between its two neighbors, where they were too far apart.
  claim every i in 1..result.size {
    if result[i].start > @girth {
      is_wider(
        Gap { from: result[i - 1].angle, to: gap_after(result, i).to },
        @spacing,
        result[i].start,
      )
    }
  }

  var gills = List<Gill>()
  for at, gill in @gills {
    // The cap is filled in up to this angle.
    spec end = if at < @gills.size { @gills[at].angle } else { full_turn }

    invariant every done in gills { done.start <= girth and done.angle < end }
    invariant every i in 0..gills.size {
      not is_wider(gap_after(gills, i, end: end), @spacing, girth)
    }

    invariant every i in 0..gills.size {
      is_on_course(gap_after(gills, i, end: end), @spacing, @seed)
    }

    invariant every i in 1..gills.size {
      if gills[i].start > @girth {
        is_wider(
          Gap { from: gills[i - 1].angle, to: gap_after(gills, i, end: end).to },
          @spacing,
          gills[i].start,
        )
      }
    }

    gills.push(gill)
    gap = gap_after(@gills, at)
    if gap.passes(@spacing, girth) { gills.push(@new_gill(gap, girth)) }
  }

  gills
}

// A gill starts at the first girth at which its gap is too wide, a little off the gap's middle.
// Neither depends on the steps by which the cap grew.
fn Underside.new_gill(self, gap: Gap, girth: Girth) -> Gill {
  proved require @girth < girth <= @girth + @girth / 2
  proved require is_wider(gap, @spacing, girth) and not is_wider(gap, @spacing, @girth)
  proved require is_on_course(gap, @spacing, @seed)
  claim gap.from < result.angle < gap.to
  claim @girth < result.start <= girth and is_wider(gap, @spacing, result.start)
  claim not is_wider(Gap { ..gap, to: result.angle }, @spacing, girth)
  claim not is_wider(Gap { ..gap, from: result.angle }, @spacing, girth)
  claim is_on_time(result, @spacing, @seed)
  claim is_on_course(Gap { ..gap, to: result.angle }, @spacing, @seed)
  claim is_on_course(Gap { ..gap, from: result.angle }, @spacing, @seed)

  ticks = gap.to - gap.from
  angle = gap.split_angle(@seed)
  spec left = angle - gap.from

  // Each part is at most two thirds of the gap, and the cap grows by at most a half.
  prove ticks >= 1000
  prove ticks <= 3 * left <= 2 * ticks
  Gill { angle, start: @spacing * full_turn / ticks + 1 }
}

// Of two caps with the same spacing and seed, the wider has every gill of the other, and its other
// gills all started later. So two of the same size are just alike.
pub proof fn grow_alike(earlier: Underside, later: Underside) {
  require earlier.spacing == later.spacing and earlier.seed == later.seed
  require earlier.girth <= later.girth
  claim every gill in earlier.gills { later.gills.has(gill) }
  claim every gill in later.gills { earlier.gills.has(gill) == (gill.start <= earlier.girth) }
  claim if earlier.girth == later.girth { earlier == later }

  // Both keep to the same times, so each has any gill of the other's that's due by its girth.
  prove every gill in earlier.gills { later.gills.has(gill) } by { has_when_due(later, gill) }
  prove every gill in later.gills {
    if gill.start <= earlier.girth { earlier.gills.has(gill) }
  } by {
    // This is the same reason, the other way round.
    has_when_due(earlier, gill)
  }

  if earlier.girth == later.girth {
    same_members_sorted(earlier.gills, later.gills, (a, b) => a.angle < b.angle)
  }
}

// If the gill were missing, the gap where it belongs would be too wide.
proof fn has_when_due(underside: Underside, gill: Gill) {
  require is_on_time(gill, underside.spacing, underside.seed)
  require gill.start <= underside.girth and gill.angle < full_turn
  claim underside.gills.has(gill)

  if underside.gills.find_last_where(other => other.angle <= gill.angle) is some(i) {
    gap = gap_after(underside.gills, i)
    prove not is_wider(gap, underside.spacing, gill.start)
  }
}
