import ./samples { day }

// The nodes are Shore, Tee, North hub, Cedar, Alder and Birch. Cedar doesn't pass North hub.
fn charged(produced: [Kg], fuel: [Kg], exempt: [Str] = []) -> List<Parcel> {
  var period = day()
  for edit field in period.fields { field.fuel_exempt = exempt.has(field.name) }
  charge_fuel(Network(period), produced, fuel).split_off(3)
}

fn at_hub(kg: Kg) -> Charge { Charge { compressor: 2, kg } }

fn at_tee(kg: Kg) -> Charge { Charge { compressor: 1, kg } }

test "a field that joins after a compressor pays none of its fuel" {
  expect charged([0, 0, 0, 5000, 300, 100], [0, 0, 40, 0, 0, 0]) == [
    Parcel { charges: [], left: 5000 },
    Parcel { charges: [at_hub(30)], left: 270 },
    Parcel { charges: [at_hub(10)], left: 90 },
  ]
}

test "a second compressor charges for what the first one left" {
  expect charged([0, 0, 0, 200, 300, 100], [0, 40, 200, 0, 0, 0]) == [
    Parcel { charges: [at_tee(20)], left: 180 },
    Parcel { charges: [at_hub(150), at_tee(15)], left: 135 },
    Parcel { charges: [at_hub(50), at_tee(5)], left: 45 },
  ]
}

test "a stream can be burned to the last kilogram" {
  expect charged([0, 0, 0, 1, 1, 1], [0, 2, 1, 0, 0, 0]) == [
    Parcel { charges: [at_tee(1)], left: 0 },
    Parcel { charges: [at_hub(1)], left: 0 },
    Parcel { charges: [at_tee(1)], left: 0 },
  ]
}

test "an exempt field pays at neither compressor, and the others pay by what they have left" {
  expect charged([0, 0, 0, 200, 300, 100], [0, 50, 50, 0, 0, 0], ["Alder"]) == [
    Parcel { charges: [at_tee(40)], left: 160 },
    Parcel { charges: [], left: 300 },
    Parcel { charges: [at_hub(50), at_tee(10)], left: 40 },
  ]
}

test "an exempt field pays only what the paying fields at that compressor can't cover" {
  expect charged([0, 0, 0, 200, 300, 100], [0, 50, 100, 0, 0, 0], ["Alder"]) == [
    Parcel { charges: [at_tee(50)], left: 150 },
    Parcel { charges: [], left: 300 },
    Parcel { charges: [at_hub(100)], left: 0 },
  ]
  expect charged([0, 0, 0, 200, 300, 100], [0, 50, 101, 0, 0, 0], ["Alder"]) == [
    Parcel { charges: [at_tee(50)], left: 150 },
    Parcel { charges: [at_hub(1)], left: 299 },
    Parcel { charges: [at_hub(100)], left: 0 },
  ]
}

test "exempt fields share what isn't covered, by what they have left" {
  expect charged([0, 0, 0, 100, 300, 100], [0, 100, 40, 0, 0, 0], ["Alder", "Cedar"]) == [
    Parcel { charges: [at_tee(10)], left: 90 },
    Parcel { charges: [at_tee(30)], left: 270 },
    Parcel { charges: [at_hub(40), at_tee(60)], left: 0 },
  ]
}
