// The shape of a mushroom at one moment, in millimeters. The portraits and the cut section are both
// drawn from it. Heights on the cap are measured up from its rim.
import math { pi, tau }
import ./design { Design }
import ./gills { Gill, Girth }
import ./plane { ease, hump, mix, point, sweep }
import ./specimen { Age, Spread, girth_at, stem_girth }

pub data Form {
  design: Design,
  maturity: F64,  // It's 0.0 for the button, and 1.0 in old age.
  radius: F64,
  stem_radius: F64,
}

pub fn Form.new(design: Design, spread: Spread) -> Form {
  Form {
    design,
    maturity: F64(spread - Age.button.spread) / F64(Age.elder.spread - Age.button.spread),
    radius: radius_of(girth_at(design, spread)),
    stem_radius: radius_of(stem_girth(design)),
  }
}

pub fn radius_of(girth: Girth) -> F64 { F64(girth) / 1000.0 / tau }

// How far it has gone past its prime, from 0.0 to 1.0.
pub fn Form.decline(self) -> F64 { ease(0.8, 1.0, @maturity) }

fn Form.hollow(self) -> F64 { max(-@design.share(:crown), 0.0) * ease(0.1, 0.9, @maturity) }

fn Form.peak(self) -> F64 { max(@design.share(:crown), 0.0) }

// The plain dome, before any peak or hollow. It's round in the button, and flattens with age.
fn Form.dome(self, distance: F64) -> F64 {
  dial = @design.share(:dome)
  rise = mix(mix(0.95, 1.55, dial), mix(0.16, 1.3, dial.pow(1.2)), ease(0.0, 0.85, @maturity))
  shoulders = mix(2.2, 1.6, @peak())
  curve = max(1.0 - (distance / @radius).pow(shoulders), 0.0).pow(mix(0.5, 0.7, @maturity))
  @radius * rise * curve * (1.0 - 0.25 * @decline()) * (1.0 - 0.75 * @hollow())
}

// How far the middle of the cap has sunk, or its rim has risen.
fn Form.sag(self, distance: F64) -> F64 {
  inward = 1.0 - (distance / @radius).powi(2)
  @radius * (0.55 * @hollow() * inward * inward + 0.06 * @decline() * inward)
}

// The height of the cap's skin, at this distance from its axis.
pub fn Form.top(self, distance: F64) -> F64 {
  boss = 0.22 * @peak() * ease(0.0, 0.6, @maturity) * hump(distance / @radius / 0.2)
  @dome(distance) - @sag(distance) + @radius * boss
}

// The underside of the flesh, which the gills hang from.
pub fn Form.roof(self, distance: F64) -> F64 {
  inward = max(1.0 - distance / @radius, 0.0)
  0.72 * @dome(distance)
    - @sag(distance)
    - 0.2 * @radius * inward.pow(1.3)
    - 0.7 * @descent(distance)
}

// From 0.0 at the stem to 1.0 at the rim.
fn Form.outward(self, distance: F64) -> F64 {
  ((distance - @stem_radius) / (@radius - @stem_radius)).clamp(0.0, 1.0)
}

// How far the gills have run down the stem. The flesh follows them most of the way.
fn Form.descent(self, distance: F64) -> F64 {
  0.5 * @radius * @design.share(:gill_reach) * @maturity * (1.0 - @outward(distance)).powi(4)
}

// How far from the axis a gill begins.
pub fn Form.inner_end(self, gill: Gill) -> F64 { max(radius_of(gill.start), @stem_radius) }

// The height of the lower edge of a gill that begins at `inner_end`.
pub fn Form.gill_edge(self, inner_end: F64, distance: F64) -> F64 {
  outward = @outward(distance)
  belly = (0.12 * @radius + 0.2 * @dome(distance)) * max((pi * outward).sin(), 0.0).pow(0.6)
  taper = if inner_end <= @stem_radius {
    1.0
  } else {
    0.9 * ease(0.0, 0.14 * @radius, distance - inner_end).sqrt()
  }

  @roof(distance) - taper * belly.hypot(0.3 * @descent(distance))
}

// The distance from the axis of a place on the veil's map, which runs over the skin from the crown
// at 0.0 to the rim at 1.0.
pub fn Form.distance_at(self, along_skin: F64) -> F64 {
  curl = mix(pi / 2.0, 1.15, @maturity)
  @radius * (min(along_skin, 1.0) * curl).sin() / curl.sin()
}

// How many times the cap's skin has outgrown the veil that covered the button. That's less than the
// cap has widened, since part of its width comes from flattening out.
pub fn Form.veil_stretch(self) -> F64 { (@radius / @button().radius).pow(0.72) }

pub fn Form.has_whole_veil(self) -> Bool { @design.has_veil and @maturity == 0.0 }

// How far the ring hangs down. It stays inside the cap until that opens.
pub fn Form.ring_size(self) -> F64 {
  if not @design.has_ring { return 0.0 }
  min(0.3 * @radius, 0.18 * @bare_stem()) * ease(0.2, 0.55, @maturity)
}

// The stem shoots up early, and the cap opens later.
pub fn Form.bare_stem(self) -> F64 {
  squat = 1.15 * @button().radius
  mix(squat, F64(@design.get(:stem_height)), 1.0 - (1.0 - @maturity).powi(2))
}

// The height where the bare stem ends. That's level with the rim, unless the gills come lower.
pub fn Form.neck(self) -> F64 { min(@gill_edge(@stem_radius, @stem_radius), 0.0) }

// How high the rim is above the ground.
pub fn Form.rim_height(self) -> F64 { @bare_stem() - @neck() }

// How high above the ground the stem meets the cap's flesh.
pub fn Form.stem_top(self) -> F64 { @rim_height() + @roof(@stem_radius) }

// The stem's radius at this height above the ground. From the neck up, it's the dial's.
pub fn Form.stem_radius_at(self, height: F64) -> F64 {
  foot = @design.share(:foot)
  low = max(1.0 - height / @bare_stem(), 0.0)
  bulb = max(foot, 0.0) * 0.8 * hump((height / @stem_radius - 0.9) / 1.5) * ease(0.0, 0.4, low)

  // The foot swells only as the cap does, so that it always fits inside the button's veil.
  swelling = (0.2 * low + bulb) * min(@stem_radius, 0.7 * (@radius - @stem_radius))
  @stem_radius * (1.0 + 1.3 * min(foot, 0.0) * low) + swelling
}

pub fn Form.button(self) -> Form { Form(@design, Age.button.spread) }
