const origin = Point { x: 0.0, y: 0.0 }

fn is_near(found: Point?, x: F64, y: F64) -> Bool {
  found is some(point) and (point.x - x).hypot(point.y - y) < 1e-9
}

test "one step reaches the top of a quadratic" {
  here = evaluate((x, y) => 4.0 * x + 5.0 * y - x * x - x * y - y * y, origin)
  expect is_near(newton_step(here), 1.0, 2.0)
}

test "it follows Rosenbrock's curved ridge" {
  found =
    maximize((x, y) => -(x - 1.0).powi(2) - 100.0 * (y - x * x).powi(2), Point { x: -1.2, y: 1.0 })
  expect is_near(found, 1.0, 1.0)
}

test "it climbs from where the function curves upward" {
  expect is_near(
    maximize((x, y) => (-(x - 2.0).powi(2) - (y + 1.0).powi(2)).exp(), origin),
    2.0,
    -1.0,
  )
}

test "it shortens a step that leaves the function's domain" {
  expect is_near(maximize((x, y) => x.ln() - x - y * y, Point { x: 5.0, y: 1.0 }), 1.0, 0.0)
}

test "a function with no maximum gives none" {
  expect maximize((x, y) => x - y * y, origin) is none
}

test "a point that can't be climbed from isn't a maximum if it's steep, or not a number" {
  expect maximize((x, y) => if x.real() > 0.0 { x - 9.0 } else { x - x * x - y * y }, origin)
    is none
  expect maximize((x, y) => (x - 1.0).ln() * x - y * y, origin) is none
}
