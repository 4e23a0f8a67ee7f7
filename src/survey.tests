import ./allocation { allocate }
import ./composition { Composition, Millionths }
import ./period { Field, Junction, Period }
import ./samples { by_mass, day, pure, show, simple_field, simple_period }
import ./statement { statement }

// The outlook at North hub, after a change to the sample day with the hub's meter taken out.
fn at_hub(change: fn(edit Period)) -> Outlook {
  var period = day()
  period.junctions[1].meter = none
  change(edit period)
  survey(Network(period), period.components)[2]
}

const unmetered = "3475000±66647 449000±9322 336400±7227 629600±10616 none"

test "a compressor passes on what flows in, less its fuel" {
  outlook = at_hub(_ => {})
  expect outlook.fuel.kept == [81_000, 9000, 0, 0, 0]
  expect show(outlook.outflow) == unmetered
}

test "fuel with no composition is the gas that flows in" {
  outlook = at_hub(p => p.junctions[1].fuel = Fuel { kg: 49_800 })
  expect outlook.fuel.kept == [35_560, 4580, 3364, 6296, 0]
}

test "fuel can't come from an empty pipe" {
  expect at_hub(p => {
    p.junctions[1].fuel = Fuel { kg: 1 }
    for edit field in p.fields { field.flows_to = "Tee" }
  }) fails Problem { fault: :no_gas_to_burn, .. }
}

test "a junction's meter counts for as much as it's certain" {
  good = at_hub(p => p.junctions[1].meter = Meter { kg: 4_401_000, uncertainty_percent: 0.0001 })
  expect show(good.outflow[..2]) == "3125967±3 400122±0"
  poor = at_hub(p => p.junctions[1].meter = Meter { kg: 4_401_000, uncertainty_percent: 100 })
  expect show(poor.outflow[..2]) == "3474841±66632 448973±9319"
}

test "a junction's meter neither adds a component nor removes one" {
  meter = each(
    Meter { kg: 4_830_000, uncertainty_percent: 1, composition: pure("CO2") },
    Meter { kg: 0, uncertainty_percent: 1, composition: pure("methane") },
  )
  expect show(at_hub(p => p.junctions[1].meter = meter).outflow) == unmetered
}

// A and B each read 100,000 kg, and only A's passes Hub.
fn beside_hub(sales_kg: Kg, mixture: Composition, meter: Meter, fuel: Fuel? = none) -> Period {
  fields = [
    simple_field("A", "Hub", 100_000, 1, mixture),
    simple_field("B", "Shore", 100_000, 1, mixture),
  ]
  hub = Junction { name: "Hub", flows_to: "Shore", meter, fuel }
  var period = simple_period(sales_kg, fields, [hub])
  period.terminal.products[0].composition = mixture
  period
}

test "a faint component in a junction's analysis doesn't give a field's oil away" {
  faint = by_mass([("gas", 99.99), ("oil", 0.01)])
  meter = Meter { kg: 100_000, uncertainty_percent: 1, composition: faint }
  period = beside_hub(200_000, by_mass([("gas", 99.5), ("oil", 0.5)]), meter)
  expect allocate(period).fields.map((_, field) => field.total.produced["oil"]) == [500, 500]
  expect statement(period, allocate(period)) == """
    Owner       sales
    A Co      100,162
      A / A1  100,162
    B Co       99,838
      B / B1   99,838

    Field  produced  fuel    sales
    A       100,162     0  100,162
      A1    100,162     0  100,162
    B        99,838     0   99,838
      B1     99,838     0   99,838

    Junction       in  fuel      out
    Shore     200,000     0  200,000
    Hub       100,162     0  100,162

    Measurement           measured  uncertainty  allocated  change
    Hub (junction meter)   100,000        1,000    100,162     162
    A (field meters)       100,000        1,000    100,162     162
    A / A1 (well test)     100,000       10,000    100,162     162
    B (field meters)       100,000        1,000     99,838    -162
    B / B1 (well test)     100,000       10,000     99,838    -162

    """
}

test "a meter that's stuck at 1 kg behind enough fuel is ignored, and marked" {
  meter = Meter { kg: 1, uncertainty_percent: 1 }
  period = beside_hub(190_000, pure("gas"), meter, Fuel { kg: 10_000 })
  expect statement(period, allocate(period)) == """
    Owner       sales
    A Co       90,000
      A / A1   90,000
    B Co      100,000
      B / B1  100,000

    Field  produced    fuel    sales
    A       100,000  10,000   90,000
      A1    100,000  10,000   90,000
    B       100,000       0  100,000
      B1    100,000       0  100,000

    Junction       in    fuel      out
    Shore     190,000       0  190,000
    Hub       100,000  10,000   90,000

    Measurement           measured  uncertainty  allocated  change
    Hub (junction meter)         1            0     90,000  89,999  suspect
    A (field meters)       100,000        1,000    100,000       0
    A / A1 (well test)     100,000       10,000    100,000       0
    B (field meters)       100,000        1,000    100,000       0
    B / B1 (well test)     100,000       10,000    100,000       0

    """
}

type Tenth = Int where 2 <= it <= 10_000_000_000
type OilPercent = Int where 1 <= it <= 99

test "a meter is believed down to exactly a tenth of each component, and no further" (
  tenth: Tenth,
  oil_percent: OilPercent,
  is_analyzed: Bool,
) {
  mixture = by_mass([("gas", Millionths(100 - oil_percent)), ("oil", Millionths(oil_percent))])
  for (kg, believed) in [(tenth, [1, 1, 0]), (tenth - 1, [0, 0, 0])] {
    composition = if is_analyzed { mixture } else { none }
    meter = Meter { kg, uncertainty_percent: 1, composition }
    hub = Junction { name: "Hub", flows_to: "Shore", meter }
    var period = simple_period(0, [simple_field("East", "Hub", 1000, 1, mixture)], [hub])
    period.fields[0].meters[0].kg = 10 * tenth
    expect survey(Network(period), period.components)[1].readings.map(all => all.size) == believed
  }
}

test "fuel that the readings don't cover doesn't cancel another field's gas" {
  var period = day()
  period.junctions[1].fuel = Fuel { kg: 100_000_000 }
  period.junctions[0].fuel = Fuel { kg: 100 }
  expect survey(Network(period), period.components)[1].fuel.kept == [76, 9, 6, 7, 2]

  // Without the hub's meter, only Cedar's gas is expected at Tee.
  period.junctions[1].meter = none
  expect survey(Network(period), period.components)[1].fuel.kept == [82, 7, 4, 3, 4]
}

// What a meter with no analysis at Hub is taken to have read of gas, oil and H2S.
fn read_at_hub(kg: Kg, fields: [Field], others: [Junction] = []) -> Text {
  hub = Junction { name: "Hub", flows_to: "Shore", meter: Meter { kg, uncertainty_percent: 1 } }
  period = simple_period(0, fields, [hub] + others)
  show(survey(Network(period), period.components)[1].readings.map(of_one => of_one.first()))
}

// The oil's weight is 10,000 to the gas's 100. Passing a meter of 1000 ± 10 kg takes it down to 99.
test "an earlier meter lowers the weights in a later one's mixture, unless it reads zero" {
  (kg, expected) = each((1000, "1100±11 1099±11 none"), (0, "1002±10 1197±12 none"))
  inner = Junction { name: "Inner", flows_to: "Hub", meter: Meter { kg, uncertainty_percent: 1 } }
  fields = [
    simple_field("East", "Hub", 1000),
    simple_field("North", "Inner", 1000, 10, pure("oil")),
  ]
  expect read_at_hub(2199, fields, [inner]) == expected
}

// Inner's 99 kg leaves North's estimate alone, but takes the oil's weight down to 0.98.
test "a meter that's too faint to be believed still lowers the weights in a later one's mixture" {
  inner = Junction {
    name: "Inner",
    flows_to: "Hub",
    meter: Meter { kg: 99, uncertainty_percent: 1 },
  }

  fields = [
    simple_field("East", "Hub", 1000),
    simple_field("North", "Inner", 1000, 10, pure("oil")),
  ]
  expect read_at_hub(2101, fields, [inner]) == "1100±11 1001±10 none"
}

test "each of a field's meters has its own weight in a junction meter's mixture" {
  var field = simple_field("East", "Hub", 1000)
  field.meters += simple_field("East", "Hub", 1000, 3, pure("oil")).meters
  expect read_at_hub(2100, [field]) == "1010±10 1090±11 none"
}

test "a component of a junction meter's mixture stops at zero, and the rest are scaled" {
  fields = [
    simple_field("East", "Hub", 1000),
    simple_field("North", "Hub", 100, 100, pure("oil")),
    simple_field("South", "Hub", 1000, 1, pure("H2S")),
  ]
  expect read_at_hub(1800, fields) == "900±9 none 900±9"
}

// East's 1000 kg of gas and North's 1000 kg of oil meet at Hub, which burns some of them.
fn read_in_line(kg: Kg, fuel: Fuel, opening: [Kg]) -> Text {
  fields = [simple_field("East", "Hub", 1000), simple_field("North", "Hub", 1000, 1, pure("oil"))]
  period = simple_period(0, fields, [Junction { name: "Hub", flows_to: "Shore", fuel }])
  ashore = survey(Network(period), period.components)[0]
  show(stock_reading(Meter { kg, uncertainty_percent: 1 }, ashore, opening, period.components))
}

test "stock with no analysis is what arrives after fuel, and then like the opening stock" {
  fuel = Fuel { kg: 500, composition: pure("gas") }
  expect read_in_line(900, fuel, [30, 0, 10]) == "300±3 600±6 none"
  expect read_in_line(1900, fuel, [30, 0, 10]) == "800±8 1000±10 100±1"
  expect read_in_line(0, fuel, [30, 0, 10]) == "none none none"
}

test "stock with no analysis and no opening is like what arrives, or else what was supplied" {
  expect read_in_line(3000, Fuel { kg: 500, composition: pure("gas") }, [0; 3])
    == "1000±10 2000±20 none"
  expect read_in_line(3000, Fuel { kg: 2000 }, [0; 3]) == "1500±15 1500±15 none"
}
