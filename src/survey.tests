import ./period { Fuel, Meter, Period }
import ./samples { day, pure, show }

// The outlook at North hub, after a change to the sample day with the hub's meter taken out.
fn at_hub(change: fn(edit Period)) -> Outlook {
  var period = day()
  period.junctions[1].meter = none
  change(edit period)
  survey(Network(period), period.components)[2]
}

const unmetered = "3475000±66647 449000±9322 336400±7227 629600±10616 none"

test "a compressor passes on what flows in, less its fuel" {
  outlook = at_hub(_ => {})
  expect outlook.fuel.kept == [81_000, 9000, 0, 0, 0]
  expect show(outlook.outflow.expected) == unmetered
}

test "fuel with no composition is the gas that flows in" {
  outlook = at_hub(p => p.junctions[1].fuel = Fuel { kg: 49_800 })
  expect outlook.fuel.kept == [35_560, 4580, 3364, 6296, 0]
}

test "fuel can't come from an empty pipe" {
  expect at_hub(p => {
    p.junctions[1].fuel = Fuel { kg: 1 }
    for edit field in p.fields { field.flows_to = "Tee" }
  }) fails Problem { fault: :no_gas_to_burn, .. }
}

test "a junction's meter counts for as much as it's certain" {
  good = at_hub(p => p.junctions[1].meter = Meter { kg: 4_401_000, uncertainty_percent: 0.0001 })
  expect show(good.outflow.expected[..2]) == "3125967±3 400122±0"
  poor = at_hub(p => p.junctions[1].meter = Meter { kg: 4_401_000, uncertainty_percent: 100 })
  expect show(poor.outflow.expected[..2]) == "3474841±66632 448973±9319"
}

test "a junction's meter neither adds a component nor removes one" {
  meter = each(
    Meter { kg: 4_830_000, uncertainty_percent: 1, composition: pure("CO2") },
    Meter { kg: 0, uncertainty_percent: 1, composition: pure("methane") },
  )
  expect show(at_hub(p => p.junctions[1].meter = meter).outflow.expected) == unmetered
}

test "fuel that the readings don't cover doesn't cancel another field's gas" {
  var period = day()
  period.junctions[1].fuel = Fuel { kg: 100_000_000 }
  period.junctions[0].fuel = Fuel { kg: 100 }
  expect survey(Network(period), period.components)[1].fuel.kept == [76, 9, 6, 7, 2]

  // Without the hub's meter, only Cedar's gas is expected at Tee.
  period.junctions[1].meter = none
  expect survey(Network(period), period.components)[1].fuel.kept == [82, 7, 4, 3, 4]
}
