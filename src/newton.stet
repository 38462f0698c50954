// Newton's method for the maximum of a smooth function of two variables.
import extra/dual { Dual }

// A number with its exact first and second derivatives in both variables.
pub type Number = Dual<Dual<F64, 2>, 2>

pub data Point { x: F64, y: F64 }

const max_steps = 200
const max_halvings = 60

// A step that promises less than this is the last. Its gain is too near the rounding of the
// function's value for a line search to judge it.
const negligible_gain = 1e-13

// Where the curvature jumps just ahead, a step promises far more than there is to gain, and the
// real gain can be lost in rounding. So if it promised less than this, and no part of it leads
// higher, the top has been reached.
const max_stalled_gain = 1e-6

// The least curvature that a step may assume, which keeps it finite where the function is flat.
const min_curvature = 1e-9

// Climbs from `start` to a local maximum of `f`. Returns none if it doesn't reach one.
pub fn maximize(f: fn(Number, Number) -> Number, start: Point) -> Point? {
  var point = start, here = evaluate(f, start)
  for _ in 0..max_steps {
    step = newton_step(here)
    promised_gain = (here.v.d[0] * step.x + here.v.d[1] * step.y) / 2.0
    if promised_gain < negligible_gain { return point.moved(step, 1.0) }
    (point, here) = climb(f, point, step, here.real())
      else return if promised_gain < max_stalled_gain { point } else { none }
  }

  none
}

fn Point.moved(self, step: Point, share: F64) -> Point {
  Point { x: @x + share * step.x, y: @y + share * step.y }
}

fn evaluate(f: fn(Number, Number) -> Number, point: Point) -> Number {
  [x, y] = Dual.variables(Dual.variables([point.x, point.y]))
  f(x, y)
}

// Returns the step to the top of the quadratic that matches the function here. If the function
// curves upward in some direction, that quadratic has no top, so it's bent down until it has one.
fn newton_step(here: Number) -> Point {
  [slope_x, slope_y] = here.v.d
  (xx, xy, yy) = (-here.d[0].d[0], -here.d[0].d[1], -here.d[1].d[1])
  least_eigenvalue = (xx + yy) / 2.0 - ((xx - yy) / 2.0).hypot(xy)
  bend = max(least_eigenvalue.abs(), min_curvature) - least_eigenvalue
  determinant = (xx + bend) * (yy + bend) - xy * xy
  Point {
    x: ((yy + bend) * slope_x - xy * slope_y) / determinant,
    y: ((xx + bend) * slope_y - xy * slope_x) / determinant,
  }
}

// Halves the step until it leads higher than `height`. A NaN never counts as higher. Returns the
// new point and the function there, which is costly to work out again.
fn climb(
  f: fn(Number, Number) -> Number,
  from: Point,
  step: Point,
  height: F64,
) -> (Point, Number)? {
  for halvings in 0..max_halvings {
    candidate = from.moved(step, 0.5.powi(halvings))
    there = evaluate(f, candidate)
    if there.real() > height { return (candidate, there) }
  }

  none
}
