import ./allocation { Allocation, allocate }
import ./audit { audit }
import ./composition { Component, Composition }
import ./lookups { entry }
import ./noisy_periods { one_vague_period }
import ./period { FieldMeter, Fuel, Junction, Meter, Period, Reading }
import ./random_periods { random_period }
import ./samples { day, liquids, produced_by_field, pure, simple_field, simple_period, two_fields }

// Low reads far too little, and the meter after its compressor says that 1000 kg came through.
fn understated(fuel_kg: Reading) -> Period {
  var period = two_fields()
  period.junctions[0].fuel = Fuel { kg: fuel_kg }
  period.junctions[0].meter = Meter { kg: 1000, uncertainty_percent: 0.01 }
  period.terminal.products[0].kg = 2000
  period.fields = [simple_field("Low", "Booster", 100, 50), simple_field("High", "Shore", 1500, 20)]
  period
}

test "a junction's meter counts even if the fuel used up all that the fields behind it read" {
  fuel_kg = each(99, 100, 101)
  expect produced_by_field(understated(fuel_kg)) == [1000 + fuel_kg, 1000]
}

// The fuel is 90 kg and 10 kg of the two, which leaves 0.4 kg of just the first.
test "a junction's meter doesn't take its mixture from what's left by rounding the fuel" {
  var period = understated(100)
  period.components.push(Component { name: "oil" })
  wet: Composition = :mass_percent(Map.of_pairs([("gas", 90.4), ("oil", 9.6)]))
  period.terminal.products[0].composition = wet
  for edit field in period.fields { field.meters[0].composition = wet }
  expect entry(allocate(period).junctions, "Booster").outflow.values() == [904, 96]
}

test "a second compressor is charged even if the first used up all that was read" {
  var period = understated(100)
  period.junctions[0].flows_to = "Second"
  period.junctions.push(Junction { name: "Second", flows_to: "Shore", fuel: Fuel { kg: 50 } })
  expect produced_by_field(period) == [1100, 1050]
}

// North's 10% meter is 100 kg out. Hub's has no analysis, and is right.
test "a junction's meter with no analysis doesn't put a vague field's error on sure ones" {
  (oil_kg, expected) = each((1100, [1001, 1100, 999]), (900, [999, 900, 1001]))
  meter = Meter { kg: 1000 + oil_kg, uncertainty_percent: 0.1 }
  fields = [
    simple_field("East", "Hub", 1000),
    simple_field("North", "Hub", 1000, 10, pure("oil")),
    simple_field("West", "Shore", 1000),
  ]
  var period = simple_period(2000, fields, [Junction { name: "Hub", flows_to: "Shore", meter }])
  period.terminal.products.push(liquids(oil_kg))
  expect produced_by_field(period) == expected
  expect not allocate(period).adjustments.any(line => line.suspect)
}

test "whatever the mixtures, one vague field's error leaves the sure ones in their range" (
  seed: u64,
) {
  period = one_vague_period(seed)
  for f, kg in produced_by_field(period) {
    meter = period.fields[f].meters[0]
    expect F64((kg - meter.kg).abs()) <= F64(meter.kg) * F64(meter.uncertainty_percent) / 100.0
  }
}

// Each of these meters finds nearly all the gas missing, and puts that on the vague CO2.
test "a long run of meters that read far too low doesn't make a trace infinitely certain" {
  var period = day()
  meter = Meter { kg: 1, uncertainty_percent: 100 }
  for j in 0..60 {
    flows_to = if j == 0 { "Tee" } else { "J{j - 1}" }
    period.junctions.push(Junction { name: "J{j}", flows_to, meter })
  }

  // With this much fuel behind them, the meters don't count as failed.
  last = period.junctions.size - 1
  period.junctions[last].fuel = Fuel { kg: 100_100, composition: pure("methane") }
  period.fields[2].flows_to = "J59"
  period.fields[2].meters = [
    FieldMeter { kg: 1_000_000, uncertainty_percent: 0.000001, composition: pure("methane") },
    FieldMeter { kg: 1000, uncertainty_percent: 100, composition: pure("CO2") },
  ]
  period.terminal.products[2].kg = 10_000
  audit(period, allocate(period))
}

// Makes everything methane, and gives the junctions' meters and fuel the analysis.
fn all_methane(take period: Period, analysis: Composition?) -> Period {
  for edit product in period.terminal.products { product.composition = pure("methane") }
  for edit junction in period.junctions {
    if edit junction.meter is some(meter) { meter.composition = analysis }
    if edit junction.fuel is some(fuel) { fuel.composition = analysis }
  }

  for edit field in period.fields {
    for edit meter in field.meters { meter.composition = pure("methane") }
    for edit well in field.wells {
      if edit well.test is some(tested) { tested.composition = pure("methane") }
    }
  }

  period
}

fn allocated_or_none(period: Period) -> Allocation? {
  allocate(period) catch _ { none }
}

test "where there's only one gas, leaving out its analysis changes nothing" (seed: u64) {
  period = random_period(seed)
  expect allocated_or_none(all_methane(period, none))
    == allocated_or_none(all_methane(period, pure("methane")))
}
