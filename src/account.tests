fn account(fuel: Kg, gas: Kg, liquids: Kg) -> Account {
  Account {
    produced: fuel + gas + liquids,
    fuel: [Charge { compressor: 2, kg: fuel }],
    products: [gas, liquids],
  }
}

test "the less certain well takes more of the discrepancy, and its part of each use" {
  wells = [Estimate.measured(500, 5), none, Estimate.measured(500, 15)]
  expect account(80, 640, 80).trace_to_wells(wells)
    == [account(48, 384, 48), account(0, 0, 0), account(32, 256, 32)]
}

test "a field that produced nothing needs no wells" {
  expect account(0, 0, 0).trace_to_wells([]) == []
}
