import ./allocation { Allocation, allocate }
import ./audit { audit }
import ./composition { Component, Composition, Millionths }
import ./lookups { entry }
import ./mass { Kg }
import ./network { Network }
import ./noisy_periods { one_vague_period }
import ./period { Field, FieldMeter, Fuel, Junction, Meter, Period, Reading }
import ./random_periods { random_period }
import ./samples { by_mass, day, liquids, produced_by_field, pure, simple_field, simple_period }
import ./samples { two_fields }
import ./statement { statement }
import ./survey { survey }

// Low reads far too little, and the meter after its compressor says that 1000 kg came through.
fn understated(fuel_kg: Reading) -> Period {
  var period = two_fields()
  period.junctions[0].fuel = Fuel { kg: fuel_kg }
  period.junctions[0].meter = Meter { kg: 1000, uncertainty_percent: 0.01 }
  period.terminal.products[0].kg = 2000
  period.fields = [simple_field("Low", "Booster", 100, 50), simple_field("High", "Shore", 1500, 20)]
  period
}

test "a junction's meter counts even if the fuel used up all that the fields behind it read" {
  fuel_kg = each(99, 100, 101)
  expect produced_by_field(understated(fuel_kg)) == [1000 + fuel_kg, 1000]
}

// The fuel is 90 kg and 10 kg of the two, which leaves 0.4 kg of just the first.
test "a junction's meter doesn't take its mixture from what's left by rounding the fuel" {
  var period = understated(100)
  period.components.push(Component { name: "oil" })
  wet: Composition = :mass_percent(Map.of_pairs([("gas", 90.4), ("oil", 9.6)]))
  period.terminal.products[0].composition = wet
  for edit field in period.fields { field.meters[0].composition = wet }
  expect entry(allocate(period).junctions, "Booster").outflow.values() == [904, 96]
}

test "a second compressor is charged even if the first used up all that was read" {
  var period = understated(100)
  period.junctions[0].flows_to = "Second"
  period.junctions.push(Junction { name: "Second", flows_to: "Shore", fuel: Fuel { kg: 50 } })
  expect produced_by_field(period) == [1100, 1050]
}

// North's 10% meter is 100 kg out. Hub's has no analysis, and is right.
test "a junction's meter with no analysis doesn't put a vague field's error on sure ones" {
  (oil_kg, expected) = each((1100, [1001, 1100, 999]), (900, [999, 900, 1001]))
  meter = Meter { kg: 1000 + oil_kg, uncertainty_percent: 0.1 }
  fields = [
    simple_field("East", "Hub", 1000),
    simple_field("North", "Hub", 1000, 10, pure("oil")),
    simple_field("West", "Shore", 1000),
  ]
  var period = simple_period(2000, fields, [Junction { name: "Hub", flows_to: "Shore", meter }])
  period.terminal.products.push(liquids(oil_kg))
  expect produced_by_field(period) == expected
  expect not allocate(period).adjustments.any(line => line.suspect)
}

test "whatever the mixtures, one vague field's error leaves the sure ones in their range" (
  seed: u64,
) {
  period = one_vague_period(seed)
  for f, kg in produced_by_field(period) {
    meter = period.fields[f].meters[0]
    expect F64((kg - meter.kg).abs()) <= F64(meter.kg) * F64(meter.uncertainty_percent) / 100.0
  }
}

// Each of these meters finds nearly all the gas missing, and puts that on the vague CO2.
test "a long run of meters that read far too low doesn't make a trace infinitely certain" {
  var period = day()
  meter = Meter { kg: 1, uncertainty_percent: 100 }
  for j in 0..60 {
    flows_to = if j == 0 { "Tee" } else { "J{j - 1}" }
    period.junctions.push(Junction { name: "J{j}", flows_to, meter })
  }

  // With this much fuel behind them, the meters don't count as failed.
  last = period.junctions.size - 1
  period.junctions[last].fuel = Fuel { kg: 100_100, composition: pure("methane") }
  period.fields[2].flows_to = "J59"
  period.fields[2].meters = [
    FieldMeter { kg: 1_000_000, uncertainty_percent: 0.000001, composition: pure("methane") },
    FieldMeter { kg: 1000, uncertainty_percent: 100, composition: pure("CO2") },
  ]
  period.terminal.products[2].kg = 10_000
  audit(period, allocate(period))
}

// Makes everything methane, and gives the junctions' meters and fuel the analysis.
fn all_methane(take period: Period, analysis: Composition?) -> Period {
  for edit product in period.terminal.products { product.composition = pure("methane") }
  for edit junction in period.junctions {
    if edit junction.meter is some(meter) { meter.composition = analysis }
    if edit junction.fuel is some(fuel) { fuel.composition = analysis }
  }

  for edit field in period.fields {
    for edit meter in field.meters { meter.composition = pure("methane") }
    for edit well in field.wells {
      if edit well.test is some(tested) { tested.composition = pure("methane") }
    }
  }

  period
}

fn allocated_or_none(period: Period) -> Allocation? {
  allocate(period) catch _ { none }
}

test "where there's only one gas, leaving out its analysis changes nothing" (seed: u64) {
  period = random_period(seed)
  expect allocated_or_none(all_methane(period, none))
    == allocated_or_none(all_methane(period, pure("methane")))
}

// A and B each read 100,000 kg, and only A's passes Hub.
fn beside_hub(sales_kg: Kg, mixture: Composition, meter: Meter, fuel: Fuel? = none) -> Period {
  fields = [
    simple_field("A", "Hub", 100_000, 1, mixture),
    simple_field("B", "Shore", 100_000, 1, mixture),
  ]
  hub = Junction { name: "Hub", flows_to: "Shore", meter, fuel }
  var period = simple_period(sales_kg, fields, [hub])
  period.terminal.products[0].composition = mixture
  period
}

test "a faint component in a junction's analysis doesn't give a field's oil away" {
  faint = by_mass([("gas", 99.99), ("oil", 0.01)])
  meter = Meter { kg: 100_000, uncertainty_percent: 1, composition: faint }
  period = beside_hub(200_000, by_mass([("gas", 99.5), ("oil", 0.5)]), meter)
  expect allocate(period).fields.map((_, field) => field.total.produced["oil"]) == [500, 500]
  expect statement(period, allocate(period)) == """
    Owner       sales
    A Co      100,162
      A / A1  100,162
    B Co       99,838
      B / B1   99,838

    Field  produced  fuel    sales
    A       100,162     0  100,162
      A1    100,162     0  100,162
    B        99,838     0   99,838
      B1     99,838     0   99,838

    Junction       in  fuel      out
    Shore     200,000     0  200,000
    Hub       100,162     0  100,162

    Measurement           measured  uncertainty  allocated  change
    Hub (junction meter)   100,000        1,000    100,162     162
    A (field meters)       100,000        1,000    100,162     162
    A / A1 (well test)     100,000       10,000    100,162     162
    B (field meters)       100,000        1,000     99,838    -162
    B / B1 (well test)     100,000       10,000     99,838    -162

    """
}

test "a meter that's stuck at 1 kg behind enough fuel is ignored, and marked" {
  meter = Meter { kg: 1, uncertainty_percent: 1 }
  period = beside_hub(190_000, pure("gas"), meter, Fuel { kg: 10_000 })
  expect statement(period, allocate(period)) == """
    Owner       sales
    A Co       90,000
      A / A1   90,000
    B Co      100,000
      B / B1  100,000

    Field  produced    fuel    sales
    A       100,000  10,000   90,000
      A1    100,000  10,000   90,000
    B       100,000       0  100,000
      B1    100,000       0  100,000

    Junction       in    fuel      out
    Shore     190,000       0  190,000
    Hub       100,000  10,000   90,000

    Measurement           measured  uncertainty  allocated  change
    Hub (junction meter)         1            0     90,000  89,999  suspect
    A (field meters)       100,000        1,000    100,000       0
    A / A1 (well test)     100,000       10,000    100,000       0
    B (field meters)       100,000        1,000    100,000       0
    B / B1 (well test)     100,000       10,000    100,000       0

    """
}

type Tenth = Int where 2 <= it <= 10_000_000_000
type OilPercent = Int where 1 <= it <= 99

test "a meter is believed down to exactly a tenth of each component, and no further" (
  tenth: Tenth,
  oil_percent: OilPercent,
  is_analyzed: Bool,
) {
  mixture = by_mass([("gas", Millionths(100 - oil_percent)), ("oil", Millionths(oil_percent))])
  for (kg, believed) in [(tenth, [1, 1, 0]), (tenth - 1, [0, 0, 0])] {
    composition = if is_analyzed { mixture } else { none }
    meter = Meter { kg, uncertainty_percent: 1, composition }
    hub = Junction { name: "Hub", flows_to: "Shore", meter }
    var period = simple_period(0, [simple_field("East", "Hub", 1000, 1, mixture)], [hub])
    period.fields[0].meters[0].kg = 10 * tenth
    expect survey(Network(period), period.components)[1].readings.map(all => all.size) == believed
  }
}
