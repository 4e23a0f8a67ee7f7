// Uncertain masses, and how they're added, combined and adjusted to a known total.
import ./mass { Kg }
import ./response

// The variance is the square of the uncertainty in kilograms.
pub data Estimate { kg: F64, variance: F64 }

// No measurement is taken to be surer than this, which is less than an atom's mass either way. It
// keeps the product of two variances from rounding to zero, as a vanishing trace's would.
const least_variance = 1e-60

// As a part of an estimate, this is more than floats lose in working it out. A test against a limit
// allows for it, so that a mass that's exactly at the limit always falls on the same side.
pub const float_error = 1e-12

pub fn Estimate.measured(kg: F64, uncertainty_percent: F64) -> Estimate {
  Estimate { kg, variance: max((kg * uncertainty_percent / 100.0).powi(2), least_variance) }
}

// The best estimate from two independent ones of the same mass. It's nearer to the more certain.
pub fn Estimate.combine(self, other: Estimate) -> Estimate {
  both = @variance + other.variance
  Estimate {
    kg: (@kg * other.variance + other.kg * @variance) / both,
    variance: @variance * other.variance / both,
  }
}

// Adds up streams that flow together. A stream that's none carries nothing at all.
pub fn sum_of(streams: [Estimate?]) -> Estimate? {
  claim (result is none) == streams.all(stream => stream is none)

  if streams.all(stream => stream is none) { return none }
  var sum = Estimate { kg: 0.0, variance: 0.0 }
  for stream in streams {
    part = stream else continue
    sum.kg += part.kg
    sum.variance += part.variance
  }

  sum
}

// Divides `total` among the streams that made it up. Each gets its estimate, and a part of the
// discrepancy that's in proportion to its variance. If that would be negative, it gets nothing and
// the others share the rest in the same way.
pub fn divide(total: Kg, streams: [Estimate?]) -> List<Kg> {
  proved require total == 0 or streams.any(stream => stream is not none)
  claim result.size == streams.size and result.sum() == total
  claim every i, stream in streams {
    if stream is none { result[i] == 0 }
  }

  response.share_out(total, streams.map(response.of))
}
