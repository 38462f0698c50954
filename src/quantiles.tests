// Delays that follow a curve as closely as so many can.

// The evenly spaced quantiles of a lognormal delay, to the nearest millisecond.
pub fn around(count: Size, median_ms: F64, spread: F64) -> List<Int> {
  List.filled_by(count, at => {
    var z = 0.0
    for power in -2..50 {
      is_low = 0.5 * (-z / 2.0.sqrt()).erfc() < (F64(at) + 0.5) / F64(count)
      z += 0.5.powi(power) * if is_low { 1.0 } else { -1.0 }
    }

    (median_ms * (spread * z).exp()).round().to_int() else panic("it's small")
  })
}
