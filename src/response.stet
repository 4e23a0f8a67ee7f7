// The weighted least-squares rule that shares a discrepancy, with nobody's share below zero.
//
// Streams that meet are all adjusted by the same multiple of their variances, which is called the
// level. A stream's response says what it would carry at each level. A junction's isn't just that
// of one estimate: once a vague field behind it has reached zero, the rest are surer, and yield
// less.
//
// Floats only decide the proportions. Whole kilograms always come from `apportion`, so no rounding
// error here can upset a balance.
import ./estimate { Estimate }
import ./mass { Kg, apportion_fractions }
import ./period { max_kg }

// A pipe can carry the most that may land or be burned, and the most that may stay in the line.
pub const max_flow_kg = 2 * max_kg

// Nothing up to the threshold, and then `variance` kilograms for each unit that the level rises.
pub type Ramp { threshold: F64, variance: F64 }

// The sum of some ramps, in the order of their thresholds. With none, the stream carries nothing.
pub type Response = List<Ramp>

// A measurement gives its estimate at level 0.
pub fn of(measured: Estimate?) -> Response {
  claim result.is_empty() == (measured is none)

  estimate = measured else return []
  [Ramp { threshold: -estimate.kg / estimate.variance, variance: estimate.variance }]
}

// Streams that flow together.
pub fn merge(streams: [Response]) -> Response {
  claim result.is_empty() == streams.all(stream => stream.is_empty())

  var ramps = Response()
  for stream in streams { ramps.extend(stream) }
  ramps.sort_by(ramp => ramp.threshold)
  ramps
}

// Nothing flows on until the level is high enough to cover the fuel.
pub fn less_fuel(take inflow: Response, fuel: Kg) -> Response {
  claim result.size == (old inflow).size

  if fuel == 0 or inflow.is_empty() { return inflow }
  level = find_level(F64(fuel), inflow)
  for edit ramp in inflow {
    ramp.threshold = max(ramp.threshold, level.base + level.rise)
  }

  inflow
}

// To move a metered stream, the level has to move the meter as well as the readings behind it. This
// is `Estimate.combine`, for each stretch between two thresholds.
pub fn metered(upstream: Response, meter: Estimate) -> Response {
  claim result.is_empty() == upstream.is_empty()

  var ramps = Response(), kg = 0.0, variance = 0.0
  for i, ramp in upstream {
    if i > 0 {
      kg += variance * (ramp.threshold - upstream[i - 1].threshold)
    }

    // No period gets this far, and a long run of meters could take such a threshold to infinity.
    if kg > F64(max_flow_kg) { break }
    before = meter.variance / (meter.variance + variance)
    variance += ramp.variance
    after = meter.variance / (meter.variance + variance)
    ramps.push(Ramp {
      threshold: ramp.threshold + (kg - meter.kg) / meter.variance,
      variance: ramp.variance * before * after,
    })
  }

  ramps
}

// What a stream carries if nothing further down moves it.
pub fn at_rest(stream: Response) -> F64 {
  stream.sum(ramp => Level { base: 0.0, rise: 0.0 }.share(ramp))
}

// Divides `total` among the streams that made it up, at the one level where they add up to it.
pub fn share_out(total: Kg, streams: [Response]) -> List<Kg> {
  proved require total == 0 or streams.any(stream => not stream.is_empty())
  claim result.size == streams.size and result.sum() == total
  claim every i, stream in streams {
    if stream.is_empty() { result[i] == 0 }
  }

  if total == 0 { return List.filled(streams.size, 0) }
  level = find_level(F64(total), merge(streams))
  fractions = streams.map(stream => {
    if stream.is_empty() { return 0.0 }
    stream.sum(ramp => level.share(ramp)) / F64(total)
  })

  apportion_fractions(total, fractions)
}

// The level is `base + rise`, where `base` is the highest threshold that it reaches. They're kept
// apart because the rise can be too small to change the base, when huge readings share a few
// kilograms.
type Level { base: F64, rise: F64 }

fn Level.share(self, ramp: Ramp) -> F64 {
  depth = @base - ramp.threshold
  if depth < 0.0 { 0.0 } else { ramp.variance * (depth + @rise) }
}

// Raises the level past one threshold at a time, until the shares add up to `total`.
fn find_level(total: F64, ramps: Response) -> Level {
  require not ramps.is_empty()

  var base = ramps[0].threshold, left = total, variance = 0.0
  for ramp in ramps {
    needed = variance * (ramp.threshold - base)
    if needed >= left { break }
    left -= needed
    base = ramp.threshold
    variance += ramp.variance
  }

  Level { base, rise: left / variance }
}
