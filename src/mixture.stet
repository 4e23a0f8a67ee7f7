// Guesses the mixture of a reading that has no analysis, from the flow where it was taken. Each
// guess is a list of mass fractions, which are all 0 if there's nothing to go by.
import ./flow { Flow }
import ./mass { Kg }
import ./stream { fractions_of, masses_of }

// Fuel is the gas that's expected, topped up with what the fields supplied, since earlier fuel may
// have left nothing of their readings but a rounding error.
pub fn of_fuel(kg: Kg, flow: Flow) -> List<F64> {
  claim result.size == flow.expected.size

  topped_up(kg, masses_of(flow.expected), masses_of(flow.supplied))
}

// A junction meter's difference from what's expected is most likely the error of the vaguest
// measurements behind it, so it has their mixture.
pub fn of_junction_meter(kg: Kg, flow: Flow) -> List<F64> {
  expected = masses_of(flow.expected)
  difference = F64(kg) - expected.sum()
  of_difference = fractions_of(flow.doubt)
  fractions_of(List.filled_by(expected.size, c => {
    max(expected[c] + difference * of_difference[c], 0.0)
  }))
}

// The line's stock is the gas that's expected ashore, topped up with the opening stock, which is by
// component. If the line opened empty, it's more of the same, or else what the fields supplied.
pub fn of_stock(kg: Kg, ashore: Flow, opening: [Kg]) -> List<F64> {
  expected = masses_of(ashore.expected)
  if opening.sum() > 0 {
    return topped_up(kg, expected, opening.map(held => F64(held)))
  }

  if expected.sum() > 0.0 { return topped_up(kg, expected, expected) }
  topped_up(kg, expected, masses_of(ashore.supplied))
}

// However much of `kg` is more than `expected` has the mixture of `extra`.
fn topped_up(kg: Kg, expected: [F64], extra: [F64]) -> List<F64> {
  claim result.size == expected.size

  excess = max(F64(kg) - expected.sum(), 0.0)
  of_excess = fractions_of(extra)
  fractions_of(List.filled_by(expected.size, c => expected[c] + excess * of_excess[c]))
}
