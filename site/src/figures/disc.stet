// Where a round figure of the cap goes on the plate.
import math { tau }
import ../gills { Girth, full_turn }
import ../plane { Point, polar }

// A rim of this `girth` is drawn with this `radius`.
pub data Disc { middle: Point, radius: F64, girth: Girth }

pub fn Disc.radius_of(self, girth: Girth) -> F64 { @radius * F64(girth) / F64(@girth) }

pub fn Disc.at(self, radius: F64, angle: F64) -> Point { @middle + polar(radius, angle) }

pub fn radians(ticks: Int) -> F64 { F64(ticks) * tau / F64(full_turn) }
