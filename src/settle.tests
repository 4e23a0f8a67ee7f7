import ./account { Account }
import ./period { Junction, max_kg }
import ./samples { by_mass, compressor, day, east_and_west, holding, liquids, pure, simple_field }
import ./samples { simple_period, verdict, with_stock }

fn settled(period: Period, opening: [Holding]? = none) -> List<Ledger> {
  settle(period, opening).ledgers
}

test "the only sour field gets all the CO2, and it goes to the vent" {
  co2 = settled(day())[4]
  expect co2.outflows == [118_000, 118_000, 0, 118_000, 0, 0]
  expect co2.accounts[3]
    == Account { opening: 0, produced: 118_000, fuel: [], products: [0, 0, 118_000], closing: 0 }
}

test "the opening stock lands first, so it's this period's gas that stays" {
  gas = settled(with_stock(east_and_west(10_000, 10_000, 0), 200), [holding("West", 200)])[0]
  expect gas.opening == 200 and gas.closing == 200
  expect gas.accounts[1..] == [
    Account { opening: 0, produced: 10_000, fuel: [], products: [9800], closing: 200 },
    Account { opening: 200, produced: 0, fuel: [], products: [200], closing: 0 },
  ]
}

test "a component that no field supplied lands only if the opening stock is at most a trace short" {
  var period = with_stock(east_and_west(10_000, 10_000, 0), 0)
  period.terminal.products[0].composition = by_mass([("gas", 99), ("oil", 1)])
  expect settled(period, [holding("West", 100, "oil")])[1].accounts[2].products == [100]
  expect settled(period, [holding("West", 90, "oil")])[1].accounts[2].products == [90]
  expect settled(period, [holding("West", 89, "oil")]) fails Problem {
    place: `terminal "Shore"`,
    fault: :short_stock("oil", 100, 89),
  }
}

test "the closing stock is limited, in one component or in all of them together" {
  second = each("gas", "oil")
  fields = [simple_field("East", "Shore", 1000, 1, pure(second)), simple_field("West", "Shore", 0)]
  var period = with_stock(simple_period(0, fields), max_kg, 100)
  period.fields[0].meters[0].uncertainty_percent = 0.000001
  expect settled(period, [holding("West", max_kg - 1000)]).sum(ledger => ledger.closing) == max_kg
  expect settled(period, [holding("West", max_kg - 999)]) fails Problem {
    place: "closing stock",
    fault: :too_much,
  }
}

test "a closing stock that's far more than any pipe can carry is refused" {
  fields = ["A", "B", "C"].map(name => simple_field(name, "Shore", 1000))
  var period = with_stock(simple_period(0, fields), max_kg, 100)
  for edit field in period.fields { field.meters[0].kg = max_kg }
  expect settled(period, []) fails Problem { place: "closing stock", fault: :too_much }
}

// The gas is over its allowance, and no field supplied the oil ashore or the H2S in the fuel.
fn three_faults() -> Period {
  hub = compressor("Hub", "Shore", 100, by_mass([("gas", 90), ("H2S", 10)]))
  var period = simple_period(200_000, [simple_field("A", "Hub", 1000)], [hub])
  period.terminal.products.push(liquids(500))
  period
}

test "the first component that no field supplied is named, whether it landed or was burned" {
  var period = three_faults()
  expect verdict(period)
    == `terminal "Shore": 500 kg of "oil" was measured here, but no field upstream supplied any`
  period.components.reverse()
  expect verdict(period)
    == `junction "Hub": 10 kg of "H2S" was measured here, but no field upstream supplied any`
}

test "a component that no field supplied is named at the place that's nearest to shore" {
  junctions = [
    compressor("Far", "Near", 7, pure("oil")),
    compressor("Near", "Shore", 5, pure("oil")),
  ]
  var period = simple_period(1000, [simple_field("A", "Far", 1000)], junctions)
  expect verdict(period).starts_with(`junction "Near": 5 kg of "oil"`)
  period.terminal.products.push(liquids(3))
  expect verdict(period).starts_with(`terminal "Shore": 3 kg of "oil"`)
}

test "a refusal doesn't count the trace that another product left out" {
  var period = simple_period(10_000, [simple_field("A", "Shore", 10_000)])
  period.terminal.products[0].composition = by_mass([("gas", 99.95), ("oil", 0.05)])
  period.terminal.products.push(liquids(500))
  expect verdict(period).contains(`500 kg of "oil"`)
}

test "a stock that's more than any pipe can carry is refused in its component's turn" {
  var fields = ["A", "B", "C"].map(name => simple_field(name, "Shore", 1000))
  for edit field in fields { field.meters[0].kg = max_kg }
  var period = with_stock(simple_period(0, fields), max_kg, 100)
  period.terminal.products.push(liquids(500))
  period.junctions.push(compressor("Idle", "Shore", 5, pure("gas")))
  expect verdict(period, []).starts_with("closing stock")
  period.components.reverse()
  expect verdict(period, []).contains(`500 kg of "oil"`)
}

test "a loop is refused, though the gas that landed then has no field to come from" {
  junctions = [
    Junction { name: "Hub", flows_to: "Ring" },
    Junction { name: "Ring", flows_to: "Hub" },
  ]
  expect verdict(simple_period(1000, [simple_field("A", "Hub", 1000)], junctions))
    == `junction "Hub": its flow goes round a loop, and never reaches the terminal`
}

// Each fault is added to all those before it, and is then the one that's given.
test "the input, the pipes, the meters and the opening stock are checked before the readings" {
  var period = three_faults()
  period.junctions.push(compressor("Idle", "Shore", 5))
  expect verdict(period).contains("no gas reaching it")
  period = with_stock(period, 0)
  expect verdict(period).contains("no opening stock was given")
  period.fields[0].meters[0].kg = 1
  expect verdict(period).contains("a meter may have failed")
  period.junctions[0].flows_to = "Hub"
  expect verdict(period).contains("goes round a loop")
  period.fields[0].owners.clear()
  expect verdict(period).contains("the owners' shares add up to 0%")
}
