// Divides whole kilograms so that none is lost or invented.

pub type Kg = Size

pub type Weight = i128 where it >= 0

// A rank for each share of a division.
pub type Ranks = [Size]

// Which of two shares with the same remainder gets an odd kilogram. Equal ranks go as listed.
pub type Ties = first_listed | lowest_rank(Ranks)

fn Ties.rank(self, share: Size) -> Size {
  match self {
    :first_listed => 0
    :lowest_rank(ranks) => ranks[share]
  }
}

// Divides `total` in proportion to `weights`. Each share is rounded down, and the kilograms that
// are left go to the largest remainders.
pub fn apportion(total: Kg, weights: [Weight], ties: Ties) -> List<Kg> {
  require total == 0 or weights.any(weight => weight > 0)
  claim result.size == weights.size and result.sum() == total
  claim every i, weight in weights {
    if weight == 0 { result[i] == 0 }
  }

  // Each share is less than a kilogram from its exact value.
  claim if total > 0 {
    every i, weight in weights {
      (result[i] - 1) * weights.sum() < total * weight < (result[i] + 1) * weights.sum()
    }
  }

  round_shares(total, weights, 0, ties)
}

// Remainders within `margin` of each other are tied. A whole kilogram is the sum of the weights.
fn round_shares(total: Kg, weights: [Weight], margin: i128, ties: Ties) -> List<Kg> {
  require total == 0 or weights.any(weight => weight > 0)

  if total == 0 { return List.filled(weights.size, 0) }
  whole = weights.sum()
  floors = weights.map(weight => Kg(total * weight / whole))
  remainders = List.filled_by(weights.size, i => total * weights[i] - floors[i] * whole)
  odd = odd_kilograms(total - floors.sum(), remainders, margin, ties)
  List.filled_by(weights.size, i => floors[i] + odd[i])
}

// Gives a kilogram each to `count` of the remainders. Any that are within `margin` of the last one
// to deserve it are tied with that one.
fn odd_kilograms(count: Kg, remainders: [i128], margin: i128, ties: Ties) -> List<Kg> {
  claim result.size == remainders.size and result.sum() == count
  claim every i, kg in result { kg == 0 or kg == 1 and remainders[i] > 0 }

  var odd = List.filled(remainders.size, Kg(0))
  if count == 0 { return odd }
  last = remainders.sorted()[remainders.size - count]
  var order = List.filled_by(remainders.size, i => i)
  order.retain(i => remainders[i] > 0 and remainders[i] >= last - margin)
  order.sort_by(i => (remainders[i] <= last + margin, ties.rank(i)))
  for done, i in order[..count] {
    invariant odd.sum() == done and every later in order[done..] { odd[later] == 0 }

    odd[i] = 1
  }

  odd
}

// Divides `total` by fractions from 0 to 1, which keep all of a float's precision. A tie goes to
// the first listed, and needn't be exact.
pub fn apportion_fractions(total: Kg, fractions: [F64]) -> List<Kg> {
  claim result.size == fractions.size and result.sum() == total
  claim every i, fraction in fractions {
    if fraction == 0.0 { result[i] == 0 }
  }

  weights: List<Weight> = fractions.map(fraction => {
    if fraction == 0.0 { return 0 }
    (fraction * F64(1 << 53)).to_int(0, 1 << 54) else panic("a fraction is from 0 to 1")
  })

  // The margin is half a millionth of a kilogram, so no two that are tied are a millionth apart.
  round_shares(total, weights, weights.sum() / 2_000_001, :first_listed)
}

// Takes `amount` out of `holdings` in proportion to their sizes, and returns what each gave.
pub fn draw(edit holdings: List<Kg>, amount: Kg, ties: Ties) -> List<Kg> {
  proved require amount <= holdings.sum()
  claim result.size == holdings.size == (old holdings).size and result.sum() == amount
  claim holdings.sum() == (old holdings).sum() - amount
  claim every i, held in old holdings { holdings[i] + result[i] == held }

  // Taking everything is common, and needs no division.
  drawn = if amount == holdings.sum() {
    copy holdings
  } else {
    apportion(amount, holdings.map(kg => Weight(kg)), ties)
  }

  for i, kg in drawn { holdings[i] -= kg }
  drawn
}

// What each holding gives when `amount` is drawn from all the rows at once. The ranks are by row.
pub fn draw_from_rows(rows: [List<Kg>], amount: Kg, ranks: Ranks) -> List<List<Kg>> {
  proved require amount <= rows.sum(row => row.sum())
  claim result.size == rows.size and result.sum(row => row.sum()) == amount
  claim every i, row in rows {
    result[i].size == row.size and every j, held in row { result[i][j] <= held }
  }

  var holdings = List<Kg>(), holding_ranks = List<Size>()
  for done, row in rows {
    invariant holdings.size == start_of(rows, done)
    invariant every i in 0..done {
      start_of(rows, i + 1) <= holdings.size
        and every j, held in rows[i] { holdings[start_of(rows, i) + j] == held }
    }

    holdings.extend(row)
    holding_ranks.grow_by(row.size, ranks[done])
  }

  drawn = draw(edit holdings, amount, :lowest_rank(holding_ranks))

  var given = List<List<Kg>>(), start = 0
  for done, row in rows {
    invariant given.size == done and start == start_of(rows, done)
    invariant given.sum(earlier => earlier.sum()) == drawn[..start].sum()

    given.push(copy drawn[start..start + row.size])
    start += row.size
  }

  given
}

spec fn start_of(rows: [List<Kg>], row: Int) -> Int {
  rows.first_items(max(row, 0)).sum(earlier => earlier.size)
}

// Meets each demand in turn from all the holdings, in proportion to what's left of them. The result
// has a row for each holding, which says what it gave to each demand.
pub fn distribute(holdings: [Kg], demands: [Kg], ties: Ties) -> List<List<Kg>> {
  proved require holdings.sum() == demands.sum()
  claim result.size == holdings.size and every row in result { row.size == demands.size }
  claim every i, held in holdings { result[i].sum() == held }
  claim every j, demand in demands { result.sum(row => row[j]) == demand }

  var left = copy holdings, rows = List.filled(holdings.size, List<Kg>())
  for done, demand in demands {
    // What's left is just enough for the demands to come.
    invariant left.size == rows.size == holdings.size and left.sum() == demands[done..].sum()
    invariant every i, row in rows { row.size == done and row.sum() + left[i] == holdings[i] }

    // The demands so far have been met exactly.
    invariant every j in 0..done { rows.sum(row => row[j]) == demands[j] }

    drawn = draw(edit left, demand, ties)
    for i, edit row in rows { row.push(drawn[i]) }
  }

  rows
}
