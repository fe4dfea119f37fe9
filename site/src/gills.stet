// How gills fill in as a cap widens. Everything here is a whole number, so that the rules are
// exact. Lengths are in micrometers, and a cap's size is its girth, which is the length of its rim.
import random

// Angles are in ticks, of which this many go round the cap.
pub const full_turn = 1_000_000

pub type Spacing = Int where 1000 <= it <= 10_000
pub type Girth = Int where 0 <= it <= 1_000_000
pub type Angle = Int where 0 <= it <= full_turn

// A gill runs straight out to the rim, from where the rim was when the gill started.
pub data Gill { angle: Angle, start: Girth }

// The space between two neighboring gills.
pub data Gap { from: Angle, to: Angle }

// Whether the gap is wider than `spacing`, measured along a rim of this girth.
fn Gap.passes(self, spacing: Spacing, girth: Girth) -> Bool {
  (@to - @from) * girth > spacing * full_turn
}

// The gap that follows a gill. The last one closes the circle, back at the first gill. Only the
// proof passes an `end`, for a list that's half built.
pub fn gap_after(gills: [Gill], index: Int, end: Angle = full_turn) -> Gap {
  require 0 <= index < gills.size

  to = if index + 1 < gills.size { gills[index + 1].angle } else { end }
  Gap { from: gills[index].angle, to }
}

// The gills under a cap at one moment of its life.
pub type Underside {
  pub readonly spacing: Spacing,
  pub readonly girth: Girth,
  pub readonly gills: List<Gill>,
  seed: Int,
}
  claim @girth >= @spacing and @gills.first() == first_gill
  claim every gill in @gills { gill.start <= @girth and gill.angle < full_turn }
  // No two gills are in the same place.
  claim are_in_order(@gills)
  // A new gill starts only where the gap between its neighbors passes the chosen width.
  claim every gill in @gills { had_room(gill, @gills, @spacing) }
  // The rim is never left with a bald stretch.
  claim every i in 0..@gills.size { not is_wider(gap_after(@gills, i), @spacing, @girth) }

spec fn are_in_order(gills: [Gill]) -> Bool {
  every j in 0..gills.size {
    every i in 0..j { gills[i].angle < gills[j].angle }
  }
}

// Whether, of the gills that were there when this one started, any two on either side of it were
// more than `spacing` apart. The first gill is on its right too, a full turn on.
spec fn had_room(gill: Gill, gills: [Gill], spacing: Int) -> Bool {
  every left in gills {
    if left.start <= gill.start and left.angle < gill.angle {
      is_wider(Gap { from: left.angle, to: full_turn }, spacing, gill.start)
        and every right in gills {
          if right.start <= gill.start and gill.angle < right.angle {
            is_wider(Gap { from: left.angle, to: right.angle }, spacing, gill.start)
          }
        }
    }
  }
}

// The claims measure a gap with this, so that they don't rest on the code's `Gap.passes`.
spec fn is_wider(gap: Gap, spacing: Int, girth: Int) -> Bool {
  (gap.to - gap.from) * girth > spacing * full_turn
}

const first_gill = Gill { angle: 0, start: 0 }

// A cap begins as a speck with one gill, so every other gill has to start by the rule.
pub fn Underside.new(spacing: Spacing, seed: Int) -> Underside {
  Underside { spacing, girth: spacing, gills: [first_gill], seed }
}

pub fn Underside.gaps(self) -> List<Gap> {
  claim result.size == @gills.size
  claim every i, gap in result { gap == gap_after(@gills, i) }

  List.filled_by(@gills.size, i => gap_after(@gills, i))
}

// Widens the cap to `girth`. A cap never shrinks, so a smaller one changes nothing.
pub fn Underside.grow_to(edit self, girth: Girth) {
  claim @girth == max(old @girth, girth) and @spacing == old @spacing
  claim every gill in old @gills { @gills.has(gill) }

  while @girth < girth { @widen(min(girth, @girth + @girth / 2)) }
}

// One step of growth, which is small enough that no gap needs two new gills.
fn Underside.widen(edit self, girth: Girth) {
  proved require @girth < girth <= @girth + @girth / 2
  claim @girth == girth and @spacing == old @spacing
  claim every gill in old @gills { @gills.has(gill) }

  @gills = @filled_in(girth)
  @girth = girth
}

// The gills, with one more in each gap that would be too wide at `girth`.
fn Underside.filled_in(self, girth: Girth) -> List<Gill> {
  proved require @girth < girth <= @girth + @girth / 2
  claim result.first() == first_gill and are_in_order(result)
  claim every gill in result { gill.start <= girth and gill.angle < full_turn }
  claim every gill in @gills { result.has(gill) }
  claim every i in 0..result.size { not is_wider(gap_after(result, i), @spacing, girth) }
  claim every gill in result {
    if gill.start <= @girth { @gills.has(gill) }
  }

  // Each new gill started between its two neighbors, where they were too far apart.
  claim every i in 1..result.size {
    if result[i].start > @girth {
      is_wider(
        Gap { from: result[i - 1].angle, to: gap_after(result, i).to },
        @spacing,
        result[i].start,
      )
    }
  }

  var gills = List<Gill>()
  for at, gill in @gills {
    // The cap is filled in up to this angle.
    spec end = if at < @gills.size { @gills[at].angle } else { full_turn }

    invariant every done in gills { done.start <= girth and done.angle < end }
    invariant every i in 0..gills.size {
      not is_wider(gap_after(gills, i, end: end), @spacing, girth)
    }

    invariant every i in 1..gills.size {
      if gills[i].start > @girth {
        is_wider(
          Gap { from: gills[i - 1].angle, to: gap_after(gills, i, end: end).to },
          @spacing,
          gills[i].start,
        )
      }
    }

    gills.push(gill)
    gap = gap_after(@gills, at)
    if gap.passes(@spacing, girth) { gills.push(@new_gill(gap, girth)) }
  }

  gills
}

// A gill starts at the first girth at which its gap is too wide, a little off the gap's middle.
// Neither depends on the steps by which the cap grew.
fn Underside.new_gill(self, gap: Gap, girth: Girth) -> Gill {
  proved require @girth < girth <= @girth + @girth / 2
  proved require is_wider(gap, @spacing, girth) and not is_wider(gap, @spacing, @girth)
  claim gap.from < result.angle < gap.to
  claim @girth < result.start <= girth and is_wider(gap, @spacing, result.start)
  claim not is_wider(Gap { ..gap, to: result.angle }, @spacing, girth)
  claim not is_wider(Gap { ..gap, from: result.angle }, @spacing, girth)

  ticks = gap.to - gap.from
  var dice = random.stream(@seed, gap.from + gap.to)
  percent = 44 + dice.below(13)
  left = ticks * percent / 100

  // Each part is at most two thirds of the gap, and the cap grows by at most a half.
  prove ticks >= 1000
  prove ticks <= 3 * left <= 2 * ticks
  prove left * girth <= ticks * @girth
  Gill { angle: gap.from + left, start: @spacing * full_turn / ticks + 1 }
}
