// Divides a field's saleable product among its owners, well by well.
import ./composition { Percent }
import ./mass { Kg, Weight, apportion, distribute }

// `wells` has what each well delivered of one product. The result has a row for each well, with a
// column for each owner. An owner's part is rounded once for the whole field and then traced to the
// wells, so that rounding doesn't favor the same owner at every well.
pub fn divide_among_owners(wells: [Kg], equities: [Percent]) -> List<List<Kg>> {
  proved require equities.sum(equity => equity.units) == whole
  claim result.size == wells.size and every row in result { row.size == equities.size }
  claim every w, kg in wells { result[w].sum() == kg }

  // Each owner is less than a kilogram from their exact share.
  claim every owner, equity in equities {
    (result.sum(row => row[owner]) * whole - wells.sum() * equity.units).abs() < whole
  }

  weights: List<Weight> = equities.map(equity => equity.units)
  distribute(wells, apportion(wells.sum(), weights, :first_listed), :first_listed)
}

// 100%, in a Percent's units.
const whole = 100_000_000
