fn meter(kg: Int, percent: F64) -> Estimate? { Estimate.measured(F64(kg), percent) }

test "readings that agree with the total aren't changed" {
  expect divide(1000, [meter(600, 1.0), meter(399, 20.0), meter(1, 0.1)]) == [600, 399, 1]
}

test "a meter that's twice as uncertain takes four times the discrepancy" {
  meters = [meter(1000, 1.0), meter(1000, 2.0)]
  expect divide(2050, meters) == [1010, 1040]
  expect divide(1950, meters) == [990, 960]
}

test "uncertainty counts in kilograms, and not in percent" {
  expect divide(5020, [meter(4000, 1.0), meter(1000, 4.0)]) == [4010, 1010]
}

test "a stream that would go below zero gets nothing, and the others share the rest" {
  meters = [meter(1000, 1.0), meter(100, 100.0), meter(1000, 2.0)]
  expect divide(1500, meters) == [900, 0, 600]
}

test "a stream that carries nothing gets nothing" {
  expect divide(500, [none, meter(1, 1.0), none]) == [0, 500, 0]
  expect divide(0, [none, meter(100, 1.0)]) == [0, 0]
  expect divide(0, [none]) == [0]
}

test "huge readings can share a few kilograms" {
  huge = Estimate.measured(1e17, 1.0)
  expect divide(3, [huge, huge, huge]) == [1, 1, 1]
}

test "two estimates of one mass combine nearer to the more certain" {
  combined = Estimate.measured(1000.0, 1.0).combine(Estimate { kg: 1100.0, variance: 400.0 })
  expect combined == Estimate { kg: 1020.0, variance: 80.0 }
}

test "a vanishing trace isn't infinitely certain" {
  faint = Estimate.measured(1e-200, 1.0)
  expect faint.combine(faint).variance > 0.0
}

test "streams that flow together add their masses and their variances" {
  expect sum_of([meter(300, 1.0), none, meter(400, 1.0)]) == Estimate { kg: 700.0, variance: 25.0 }
  expect sum_of([none]) is none
}

type Mass = Int where 1 <= it <= 1_000_000_000_000
type Hundredths = Int where 1 <= it <= 10_000

// Applies the textbook formula, drops the streams that come out negative, and tries again.
fn plain_shares(total: F64, meters: [(Mass, Hundredths)]) -> List<F64> {
  readings = meters.map(((kg, _)) => F64(kg))
  variances = meters.map(((kg, hundredths)) => (F64(kg) * F64(hundredths) / 10_000.0).powi(2))
  var kept = List.filled_by(meters.size, i => i)
  loop {
    discrepancy = total - kept.sum(i => readings[i])
    variance = kept.sum(i => variances[i])
    shares = List.filled_by(meters.size, i => {
      if kept.has(i) { readings[i] + discrepancy * variances[i] / variance } else { 0.0 }
    })

    if shares.all(share => share >= 0.0) { return shares }
    kept.retain(i => shares[i] >= 0.0)
  }
}

test "every share is within a kilogram of the textbook formula" (
  total: Mass,
  first: (Mass, Hundredths),
  others: List<(Mass, Hundredths)>,
) {
  meters = others + [first]
  shares = divide(total, meters.map(((kg, hundredths)) => meter(kg, F64(hundredths) / 100.0)))
  for i, exact in plain_shares(F64(total), meters) { expect (F64(shares[i]) - exact).abs() < 1.01 }
}
