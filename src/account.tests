fn account(fuel: Kg, gas: Kg, liquids: Kg, opening: Kg = 0, closing: Kg = 0) -> Account {
  Account {
    opening,
    produced: fuel + gas + liquids + closing - opening,
    fuel: [Charge { compressor: 2, kg: fuel }],
    products: [gas, liquids],
    closing,
  }
}

const no_stock = Drawdown { opening: 0, landed: 0 }

test "the less certain well takes more of the discrepancy, and its part of each use" {
  wells = [Estimate.measured(500, 5), none, Estimate.measured(500, 15)]
  expect account(80, 640, 80).trace_to_wells(wells, [no_stock; 3])
    == [account(48, 384, 48), account(0, 0, 0), account(32, 256, 32)]
}

test "a field that produced nothing needs no wells" {
  expect account(0, 0, 0).trace_to_wells([], []) == []
}

// The open wells have 540 kg and 180 kg left after fuel, and 400 kg of that lands.
test "a closed well's stock lands and pays no fuel, and the open wells keep what's left over" {
  wells = [Estimate.measured(600, 5), none, Estimate.measured(200, 5)]
  stock = [no_stock, Drawdown { opening: 100, landed: 100 }, no_stock]
  expect account(80, 400, 100, opening: 100, closing: 320).trace_to_wells(wells, stock) == [
    account(60, 240, 60, closing: 240),
    account(0, 80, 20, opening: 100),
    account(20, 80, 20, closing: 80),
  ]
}

fn landed(opening: [List<Kg>], products: Kg) -> List<List<Kg>> {
  draw_down(opening, products, opening.map(_ => 0)).map(row => row.map(well => well.landed))
}

test "the opening stock lands in proportion, as far as the products go" {
  expect landed([[300, 100], [], [400]], 200) == [[75, 25], [], [100]]
  expect landed([[300, 100], [], [400]], 801) == [[300, 100], [], [400]]
}

test "odd kilograms of opening stock go to the wells with the largest remainders, in any field" {
  expect landed([[2, 2, 2], [4]], 1) == [[0, 0, 0], [1]]
}
