// Divides whole kilograms so that none is lost or invented.

pub type Kg = Size

type Whole = Decimal(0)

// Divides `total` in proportion to `weights`. Each share is rounded down, and the kilograms that
// are left go to the largest remainders, or to the earlier of two that are equal.
pub fn apportion(total: Kg, weights: [Size]) -> List<Kg> {
  require total == 0 or weights.any(weight => weight > 0)
  claim result.size == weights.size and result.sum() == total
  claim every i, weight in weights {
    if weight == 0 { result[i] == 0 }
  }

  // Each share is less than a kilogram from its exact value.
  claim if total > 0 {
    every i, weight in weights {
      (result[i] - 1) * weights.sum() < total * weight < (result[i] + 1) * weights.sum()
    }
  }

  if total == 0 { return List.filled(weights.size, 0) }
  shares = Whole.units(total).split_by_weights(weights) else panic("a weight is positive")
  shares.map(share => share.units)
}

// Turns a fraction from 0 to 1 into a weight that keeps all of a float's precision.
pub fn weight_of(fraction: F64) -> Size {
  (fraction * F64(1 << 53)).to_int(0, 1 << 54) else panic("a fraction is from 0 to 1")
}

// Takes `amount` out of `holdings` in proportion to their sizes, and returns what each gave.
pub fn draw(edit holdings: List<Kg>, amount: Kg) -> List<Kg> {
  proved require amount <= holdings.sum()
  claim result.size == holdings.size == (old holdings).size and result.sum() == amount
  claim holdings.sum() == (old holdings).sum() - amount
  claim every i, held in old holdings { holdings[i] + result[i] == held }

  // Taking everything is common, and needs no division.
  drawn = if amount == holdings.sum() { copy holdings } else { apportion(amount, holdings) }
  for i, kg in drawn { holdings[i] -= kg }
  drawn
}

// What each holding gives when `amount` is drawn from all the rows at once.
pub fn draw_from_rows(rows: [List<Kg>], amount: Kg) -> List<List<Kg>> {
  proved require amount <= rows.sum(row => row.sum())
  claim result.size == rows.size and result.sum(row => row.sum()) == amount
  claim every i, row in rows {
    result[i].size == row.size and every j, held in row { result[i][j] <= held }
  }

  var holdings = List<Kg>()
  for done, row in rows {
    invariant holdings.size == start_of(rows, done)
    invariant every i in 0..done {
      start_of(rows, i + 1) <= holdings.size
        and every j, held in rows[i] { holdings[start_of(rows, i) + j] == held }
    }

    holdings.extend(row)
  }

  drawn = draw(edit holdings, amount)

  var given = List<List<Kg>>(), start = 0
  for done, row in rows {
    invariant given.size == done and start == start_of(rows, done)
    invariant given.sum(earlier => earlier.sum()) == drawn[..start].sum()

    given.push(copy drawn[start..start + row.size])
    start += row.size
  }

  given
}

spec fn start_of(rows: [List<Kg>], row: Int) -> Int {
  rows.first_items(max(row, 0)).sum(earlier => earlier.size)
}

// Meets each demand in turn from all the holdings, in proportion to what's left of them. The result
// has a row for each holding, which says what it gave to each demand.
pub fn distribute(holdings: [Kg], demands: [Kg]) -> List<List<Kg>> {
  proved require holdings.sum() == demands.sum()
  claim result.size == holdings.size and every row in result { row.size == demands.size }
  claim every i, held in holdings { result[i].sum() == held }
  claim every j, demand in demands { result.sum(row => row[j]) == demand }

  var left = copy holdings, rows = List.filled(holdings.size, List<Kg>())
  for done, demand in demands {
    invariant left.size == rows.size == holdings.size and left.sum() == demands[done..].sum()
    invariant every i, row in rows { row.size == done and row.sum() + left[i] == holdings[i] }

    // The demands so far have been met exactly.
    invariant every j in 0..done { rows.sum(row => row[j]) == demands[j] }

    drawn = draw(edit left, demand)
    for i, edit row in rows { row.push(drawn[i]) }
  }

  rows
}
