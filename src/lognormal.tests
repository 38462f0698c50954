// Delays that follow a lognormal curve.
import random

// A random delay, in the same unit as `median`.
pub fn draw(edit rng: random.Rng, median: F64, spread: F64) -> F64 {
  median * (spread * rng.normal()).exp()
}

// A random delay, to the nearest millisecond.
pub fn draw_ms(edit rng: random.Rng, median_ms: F64, spread: F64) -> Int {
  nearest(draw(edit rng, median_ms, spread))
}

// The evenly spaced quantiles, which follow the curve as closely as so many delays can.
pub fn around(count: Size, median_ms: F64, spread: F64) -> List<Int> {
  List.filled_by(count, at => {
    var z = 0.0
    for power in -2..50 {
      is_low = 0.5 * (-z / 2.0.sqrt()).erfc() < (F64(at) + 0.5) / F64(count)
      z += 0.5.powi(power) * if is_low { 1.0 } else { -1.0 }
    }

    nearest(median_ms * (spread * z).exp())
  })
}

fn nearest(ms: F64) -> Int { ms.round().to_int() else panic("it's small") }
