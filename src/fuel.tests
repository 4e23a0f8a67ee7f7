import ./samples { day }

// The nodes are Shore, Tee, North hub, Cedar, Alder and Birch. Cedar doesn't pass North hub.
fn charged(produced: [Kg], fuel: [Kg]) -> List<Parcel> {
  charge_fuel(Network(day()), produced, fuel).split_off(3)
}

fn at_hub(kg: Kg) -> Charge { Charge { compressor: 2, kg } }

fn at_tee(kg: Kg) -> Charge { Charge { compressor: 1, kg } }

test "a field that joins after a compressor pays none of its fuel" {
  expect charged([0, 0, 0, 5000, 300, 100], [0, 0, 40, 0, 0, 0]) == [
    Parcel { charges: [], left: 5000 },
    Parcel { charges: [at_hub(30)], left: 270 },
    Parcel { charges: [at_hub(10)], left: 90 },
  ]
}

test "a second compressor charges for what the first one left" {
  expect charged([0, 0, 0, 200, 300, 100], [0, 40, 200, 0, 0, 0]) == [
    Parcel { charges: [at_tee(20)], left: 180 },
    Parcel { charges: [at_hub(150), at_tee(15)], left: 135 },
    Parcel { charges: [at_hub(50), at_tee(5)], left: 45 },
  ]
}

test "a stream can be burned to the last kilogram" {
  expect charged([0, 0, 0, 1, 1, 1], [0, 2, 1, 0, 0, 0]) == [
    Parcel { charges: [at_tee(1)], left: 0 },
    Parcel { charges: [at_hub(1)], left: 0 },
    Parcel { charges: [at_tee(1)], left: 0 },
  ]
}
