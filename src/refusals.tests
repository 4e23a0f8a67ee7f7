// Which reason is given for a period that has more than one to be refused.
import ./period { Junction, Period, max_kg }
import ./samples { by_mass, compressor, liquids, pure, simple_field, simple_period, verdict }
import ./samples { with_stock }

// The gas is over its allowance, and no field supplied the oil ashore or the H2S in the fuel.
fn three_faults() -> Period {
  hub = compressor("Hub", "Shore", 100, by_mass([("gas", 90), ("H2S", 10)]))
  var period = simple_period(200_000, [simple_field("A", "Hub", 1000)], [hub])
  period.terminal.products.push(liquids(500))
  period
}

test "the first component that no field supplied is named, whether it landed or was burned" {
  var period = three_faults()
  expect verdict(period)
    == `terminal "Shore": 500 kg of "oil" was measured here, but no field upstream supplied any`
  period.components.reverse()
  expect verdict(period)
    == `junction "Hub": 10 kg of "H2S" was measured here, but no field upstream supplied any`
}

test "a component that no field supplied is named at the place that's nearest to shore" {
  junctions = [
    compressor("Far", "Near", 7, pure("oil")),
    compressor("Near", "Shore", 5, pure("oil")),
  ]
  var period = simple_period(1000, [simple_field("A", "Far", 1000)], junctions)
  expect verdict(period).starts_with(`junction "Near": 5 kg of "oil"`)
  period.terminal.products.push(liquids(3))
  expect verdict(period).starts_with(`terminal "Shore": 3 kg of "oil"`)
}

test "a refusal doesn't count the trace that another product left out" {
  var period = simple_period(10_000, [simple_field("A", "Shore", 10_000)])
  period.terminal.products[0].composition = by_mass([("gas", 99.95), ("oil", 0.05)])
  period.terminal.products.push(liquids(500))
  expect verdict(period).contains(`500 kg of "oil"`)
}

test "a stock that's more than any pipe can carry is refused in its component's turn" {
  var fields = ["A", "B", "C"].map(name => simple_field(name, "Shore", 1000))
  for edit field in fields { field.meters[0].kg = max_kg }
  var period = with_stock(simple_period(0, fields), max_kg, 100)
  period.terminal.products.push(liquids(500))
  period.junctions.push(compressor("Idle", "Shore", 5, pure("gas")))
  expect verdict(period, []).starts_with("closing stock")
  period.components.reverse()
  expect verdict(period, []).contains(`500 kg of "oil"`)
}

test "a loop is refused, though the gas that landed then has no field to come from" {
  junctions = [
    Junction { name: "Hub", flows_to: "Ring" },
    Junction { name: "Ring", flows_to: "Hub" },
  ]
  expect verdict(simple_period(1000, [simple_field("A", "Hub", 1000)], junctions))
    == `junction "Hub": its flow goes round a loop, and never reaches the terminal`
}

// Each fault is added to all those before it, and is then the one that's given.
test "the input, the pipes, the meters and the opening stock are checked before the readings" {
  var period = three_faults()
  period.junctions.push(compressor("Idle", "Shore", 5))
  expect verdict(period).contains("no gas reaching it")
  period = with_stock(period, 0)
  expect verdict(period).contains("no opening stock was given")
  period.fields[0].meters[0].kg = 1
  expect verdict(period).contains("a meter may have failed")
  period.junctions[0].flows_to = "Hub"
  expect verdict(period).contains("goes round a loop")
  period.fields[0].owners.clear()
  expect verdict(period).contains("the owners' shares add up to 0%")
}
