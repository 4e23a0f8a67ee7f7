test "spare kilograms go to the largest remainders, and then to the first listed" {
  expect apportion(100, [1, 1, 1], :first_listed) == [34, 33, 33]
  expect apportion(10, [14, 0, 27, 59], :first_listed) == [1, 0, 3, 6]
  expect apportion(1, [0, 5, 5], :first_listed) == [0, 1, 0]
}

test "ranks settle a tie, but don't outweigh a larger remainder" {
  expect apportion(101, [1, 1, 1], :lowest_rank([2, 1, 0])) == [33, 34, 34]
  expect apportion(1, [1, 1, 1], :lowest_rank([1, 0, 0])) == [0, 1, 0]
  expect apportion(1, [2, 1], :lowest_rank([1, 0])) == [1, 0]
}

test "nothing can be divided among nobody" {
  expect apportion(0, [], :first_listed) == []
  expect apportion(0, [0, 0], :first_listed) == [0, 0]
}

test "the largest mass can be divided by the largest weights" {
  expect apportion(1 << 56, [1 << 56, 0, 1 << 56], :first_listed) == [1 << 55, 0, 1 << 55]
}

test "a draw leaves the rest" {
  var holdings: List<Kg> = [600, 0, 300]
  expect draw(edit holdings, 30, :first_listed) == [20, 0, 10]
  expect holdings == [580, 0, 290]
}

test "a holding that was rounded up isn't overdrawn later" {
  expect distribute([1, 1, 1], [1, 1, 1], :first_listed) == [[1, 0, 0], [0, 1, 0], [0, 0, 1]]
}

test "rounding moves a cell by less than a kilogram for each demand" (cells: List<[u16; 4]>) {
  holdings: List<Kg> = cells.map(row => row.sum(kg => Int(kg)))
  demands: List<Kg> = List.filled_by(4, j => cells.sum(row => Int(row[j])))
  total = holdings.sum()
  for i, row in distribute(holdings, demands, :first_listed) {
    for j, kg in row {
      expect (kg * total - holdings[i] * demands[j]).abs() <= 4 * total
    }
  }
}
