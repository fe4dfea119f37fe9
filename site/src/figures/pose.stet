// Stands a form on the sheet, and says where each part of it is drawn and how it's lit. An angle
// round the mushroom is 0.0 on the right, and a quarter turn at the front.
import math { pi, tau }
import vectors { vec3 }
import ../form { Form }
import ../gills { Gill }
import ../plane { Curve, Outline, Point, ease, mix, point, polar, sweep }
import ./disc { radians }

const light = vec3(-0.58, 0.42, 0.7)
const steps_across = 72
const steps_back = 32

pub type Pose {
  pub form: Form,
  pub foot: Point,
  pub scale: F64,
  // How much lower a thing is drawn for being nearer. It's negative if the cap is tipped back.
  pub tilt: F64,
  bare_stem: F64,
  neck: F64,
  slant: F64,
  bow: F64,
  skin: Curve,
  ripples: Curve,
  stem: Curve,
  cap_base: Point = Point.zero(),
  cap_across: Point = Point.zero(),
  // The skin as it's drawn, in slices from left to right. Each runs from the front rim to the back.
  pub readonly slices: List<Outline> = [],
}

// Young caps are seen from above, and open ones are tipped back to show their gills.
pub fn Pose.new(form: Form, foot: Point, scale: F64) -> Pose {
  whim = F64(form.design.number)
  var pose = Pose {
    form,
    foot,
    scale,
    tilt: mix(0.3, -0.4, ease(0.5, 1.02, form.maturity)),
    bare_stem: form.bare_stem(),
    neck: form.neck(),
    slant: mix(0.06, 0.26, ease(0.0, 0.6, form.maturity)) * form.design.share(:lean)
      + 0.07 * (whim + 9.0 * form.maturity).sin(),
    bow: 0.025 * (2.0 * whim + 5.0 * form.maturity).sin(),
    skin: Curve(96, t => form.top(form.radius * (1.0 - t * t))),
    ripples: Curve(360, t => ripple(form, t * tau)),
    stem: Curve(64, t => form.stem_radius_at(t * form.rim_height())),
  }

  pose.cap_base = pose.axis(pose.bare_stem)
  pose.cap_across = pose.across(pose.bare_stem)
  pose.slices = pose.sliced()
  pose
}

// A gill's angle round the mushroom. Its own angle runs clockwise as it's seen from below, on the
// chart, so from above it runs the other way.
pub fn bearing(gill: Gill) -> F64 { -radians(gill.angle) }

// How far the rim rises or dips at this angle.
fn ripple(form: Form, angle: F64) -> F64 {
  whim = F64(form.design.number)
  size = (0.008 + 0.075 * form.design.share(:waves)) * (form.maturity + 0.4 * form.decline())
  lobes = 0.6 * (5.0 * angle + whim).sin() + 0.45 * (8.0 * angle + 3.0 * whim).sin()
  form.radius * size * (lobes + 0.15 * (17.0 * angle).sin())
}

// The middle of the stem, at this height above the ground. Inside the cap, it runs straight.
pub fn Pose.axis(self, height: F64) -> Point {
  t = min(height / @bare_stem, 1.0)
  sideways = @slant * (0.35 * t + 0.3 * t * t) + @bow * (pi * t).sin()
  in_cap = point(0.0, -max(height - @bare_stem, 0.0)).rotate(@across(height))
  @foot + (point(sideways, -t) * @bare_stem + in_cap) * @scale
}

// The direction across the stem, from left to right.
fn Pose.across(self, height: F64) -> Point {
  t = min(height / @bare_stem, 1.0)
  point(1.0, @slant * (0.35 + 0.6 * t) + @bow * pi * (pi * t).cos()).normalize_or_zero()
}

// A point on a hoop round the stem. The foot is always seen from a little above.
pub fn Pose.on_hoop(self, height: F64, radius: F64, angle: F64) -> Point {
  tilt = mix(0.3, @tilt, ease(0.2, 1.0, height / @bare_stem))
  @axis(height) + point(angle.cos(), angle.sin() * tilt).rotate(@across(height)) * (radius * @scale)
}

// The foot is rounded off where it meets the ground.
pub fn Pose.on_stem(self, height: F64, angle: F64) -> Point {
  rounding = mix(0.6, 1.0, ease(-0.6, 0.7, height / @form.stem_radius))
  @on_hoop(height, @stem.at(height / (@bare_stem - @neck)) * rounding, angle)
}

// A point of the cap, whose `height` is measured as a Form's is.
pub fn Pose.in_cap(self, distance: F64, angle: F64, height: F64) -> Point {
  lift = height + @wave(distance, angle) - @neck
  upright = point(distance * angle.cos(), distance * angle.sin() * @tilt - lift)
  @cap_base + upright.rotate(@cap_across) * @scale
}

pub fn Pose.on_skin(self, distance: F64, angle: F64) -> Point {
  @in_cap(distance, angle, @top(distance))
}

// The skin is steepest at the rim, so its samples are closest there.
fn Pose.top(self, distance: F64) -> F64 { @skin.at(max(1.0 - distance / @form.radius, 0.0).sqrt()) }

fn Pose.wave(self, distance: F64, angle: F64) -> F64 {
  outward = distance / @form.radius
  @ripples.at(angle / tau - (angle / tau).floor()) * outward * outward * outward
}

// It runs from 0.0 in full light to 1.0.
pub fn Pose.shade(self, distance: F64, angle: F64) -> F64 {
  step = @form.radius * 0.004
  outer = max(distance, step)
  here = @top(outer) + @wave(outer, angle)
  fall = (@top(outer - step) + @wave(outer - step, angle) - here) / step
  twist = (@wave(outer, angle - 0.01) - @wave(outer, angle)) / (0.01 * outer)
  level = point(fall, twist).rotate(point(angle.cos(), angle.sin()))
  normal = vec3(level.x, level.y, 1.0).normalize_or_zero()
  (1.0 - normal.dot(light)).clamp(0.0, 1.0)
}

// The front half of the rim, from right to left.
pub fn Pose.near_rim(self) -> Outline { sweep(90, t => @in_cap(@form.radius, t * pi, 0.0)) }

pub fn Pose.rim(self) -> Outline { sweep(180, t => @in_cap(@form.radius, t * tau, 0.0)) }

// The slices, and the points of each, are closest at the rim. They're spaced by even turns over a
// half ball.
fn Pose.sliced(self) -> List<Outline> {
  sweep(steps_across, t => {
    (x, depth) = (-@form.radius * (t * pi).cos(), @form.radius * (t * pi).sin())
    sweep(steps_back, s => depth * (s * pi).cos())
      .map(near => @on_skin(x.hypot(near), near.atan2(x)))
  })
}

// How many slices across a point of the skin is, and how many of their points back.
pub fn Pose.among_slices(self, distance: F64, angle: F64) -> Point {
  level = polar(distance / @form.radius, angle)
  up = max(1.0 - level.length_squared(), 0.0).sqrt()
  (across, back) = (point(level.y, up).length().atan2(-level.x), up.atan2(level.y))
  point(across * F64(steps_across), back * F64(steps_back)) / pi
}

// How far up the sheet a point is, along the cap's own axis.
pub fn Pose.drawn_height(self, at: Point) -> F64 { at.cross(@cap_across) }

pub fn Pose.highest(self, points: [Point]) -> Point {
  points.max_by(at => @drawn_height(at)) else panic("a slice is never empty")
}

// The upper edge of the cap, from left to right.
pub fn Pose.skyline(self) -> Outline { @slices.map(slice => @highest(slice)) }

// All of the sheet that's below the front of the rim. Nothing under the cap shows anywhere else.
pub fn Pose.below_rim(self) -> Outline {
  rim = @near_rim()
  right = @cap_across * 2000.0
  (first, last, away) = (rim[0], rim[rim.size - 1], right.perpendicular())
  rim + [last - right, last - right + away, first + right + away, first + right]
}
