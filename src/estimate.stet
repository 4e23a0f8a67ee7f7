// Uncertain masses, and the weighted least-squares rule that shares a discrepancy among them.
//
// Floats only decide the proportions. Whole kilograms always come from `apportion`, so no rounding
// error here can upset a balance.
import ./mass { Kg, apportion, weight_of }

// The variance is the square of the uncertainty in kilograms.
pub data Estimate { kg: F64, variance: F64 }

// No measurement is taken to be surer than this, which is less than an atom's mass either way. It
// keeps the product of two variances from rounding to zero, as a vanishing trace's would.
const least_variance = 1e-60

pub fn Estimate.measured(kg: F64, uncertainty_percent: F64) -> Estimate {
  Estimate { kg, variance: max((kg * uncertainty_percent / 100.0).powi(2), least_variance) }
}

// The best estimate from two independent ones of the same mass. It's nearer to the more certain.
pub fn Estimate.combine(self, other: Estimate) -> Estimate {
  both = @variance + other.variance
  Estimate {
    kg: (@kg * other.variance + other.kg * @variance) / both,
    variance: @variance * other.variance / both,
  }
}

// Adds up streams that flow together. A stream that's none carries nothing at all.
pub fn sum_of(streams: [Estimate?]) -> Estimate? {
  claim (result is none) == streams.all(stream => stream is none)

  if streams.all(stream => stream is none) { return none }
  var sum = Estimate { kg: 0.0, variance: 0.0 }
  for stream in streams {
    part = stream else continue
    sum.kg += part.kg
    sum.variance += part.variance
  }

  sum
}

// Divides `total` among the streams that made it up. Each gets its estimate, and a part of the
// discrepancy that's in proportion to its variance. If that would be negative, it gets nothing and
// the others share the rest in the same way.
pub fn divide(total: Kg, streams: [Estimate?]) -> List<Kg> {
  require total == 0 or streams.any(stream => stream is not none)
  claim result.size == streams.size and result.sum() == total
  claim every i, stream in streams {
    if stream is none { result[i] == 0 }
  }

  if total == 0 { return List.filled(streams.size, 0) }
  level = find_level(F64(total), streams.filter_map(stream => stream))
  weights: List<Size> = streams.map(stream => {
    estimate = stream else return 0
    weight_of(level.share(estimate) / F64(total))
  })

  apportion(total, weights)
}

// Every stream is adjusted by the same multiple of its variance, which is called the level. This is
// the level below which the stream would get nothing.
fn Estimate.threshold(self) -> F64 { -@kg / @variance }

// The level is `base + rise`, where `base` is the highest threshold that it reaches. They're kept
// apart because the rise can be too small to change the base, when huge readings share a few
// kilograms.
type Level { base: F64, rise: F64 }

fn Level.share(self, estimate: Estimate) -> F64 {
  depth = @base - estimate.threshold()
  if depth < 0.0 { 0.0 } else { estimate.variance * (depth + @rise) }
}

// Raises the level past one threshold at a time, until the shares add up to `total`.
fn find_level(total: F64, take estimates: List<Estimate>) -> Level {
  require not estimates.is_empty()

  estimates.sort_by(estimate => estimate.threshold())
  var base = estimates[0].threshold(), left = total, variance = 0.0
  for estimate in estimates {
    needed = variance * (estimate.threshold() - base)
    if needed >= left { break }
    left -= needed
    base = estimate.threshold()
    variance += estimate.variance
  }

  Level { base, rise: left / variance }
}
