test "each well is divided by the owners' shares" {
  expect divide_among_owners([1000, 0, 500], [60, 0, 40])
    == [[600, 0, 400], [0, 0, 0], [300, 0, 200]]
}

test "odd kilograms at many wells don't all go to the first owner" {
  rows = divide_among_owners([1; 100], [50, 50])
  expect rows.sum(row => row[0]) == 50 and rows.sum(row => row[1]) == 50
}
