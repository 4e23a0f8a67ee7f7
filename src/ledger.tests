import ./period { Fuel, max_kg }
import ./samples { by_mass, day, east_and_west, holding, pure, simple_field, simple_period }
import ./samples { with_stock }
import ./stock { Holding }

fn settled(period: Period, opening: [Holding]? = none) -> List<Ledger> {
  settle(Network(period), period, Opening(period, opening))
}

test "the only sour field gets all the CO2, and it goes to the vent" {
  co2 = settled(day())[4]
  expect co2.outflows == [118_000, 118_000, 0, 118_000, 0, 0]
  expect co2.accounts[3]
    == Account { opening: 0, produced: 118_000, fuel: [], products: [0, 0, 118_000], closing: 0 }
}

test "a component that landed but wasn't supplied is refused" {
  var period = day()
  period.fields[2].meters[0].composition = pure("methane")
  expect settled(period) fails Problem {
    place: `terminal "Shore"`,
    fault: :unsupplied("CO2", 118_000),
  }
}

test "fuel can't hold a component that only joins further down" {
  var period = day()
  period.junctions[1].fuel = Fuel { kg: 5, composition: pure("CO2") }
  expect settled(period) fails Problem {
    place: `junction "North hub"`,
    fault: :unsupplied("CO2", 5),
  }
}

test "the opening stock lands first, so it's this period's gas that stays" {
  gas = settled(with_stock(east_and_west(10_000, 10_000, 0), 200), [holding("West", 200)])[0]
  expect gas.opening == 200 and gas.closing == 200
  expect gas.accounts[1..] == [
    Account { opening: 0, produced: 10_000, fuel: [], products: [9800], closing: 200 },
    Account { opening: 200, produced: 0, fuel: [], products: [200], closing: 0 },
  ]
}

test "a component that no field supplied lands only if the opening stock is at most a trace short" {
  var period = with_stock(east_and_west(10_000, 10_000, 0), 0)
  period.terminal.products[0].composition = by_mass([("gas", 99), ("oil", 1)])
  expect settled(period, [holding("West", 100, "oil")])[1].accounts[2].products == [100]
  expect settled(period, [holding("West", 90, "oil")])[1].accounts[2].products == [90]
  expect settled(period, [holding("West", 89, "oil")]) fails Problem {
    place: `terminal "Shore"`,
    fault: :short_stock("oil", 100, 89),
  }
}

test "the closing stock is limited, in one component or in all of them together" {
  second = each("gas", "oil")
  fields = [simple_field("East", "Shore", 1000, 1, pure(second)), simple_field("West", "Shore", 0)]
  var period = with_stock(simple_period(0, fields), max_kg, 100)
  period.fields[0].meters[0].uncertainty_percent = 0.000001
  expect settled(period, [holding("West", max_kg - 1000)]).sum(ledger => ledger.closing) == max_kg
  expect settled(period, [holding("West", max_kg - 999)]) fails Problem {
    place: "closing stock",
    fault: :too_much,
  }
}

test "a closing stock that's far more than any pipe can carry is refused" {
  fields = ["A", "B", "C"].map(name => simple_field(name, "Shore", 1000))
  var period = with_stock(simple_period(0, fields), max_kg, 100)
  for edit field in period.fields { field.meters[0].kg = max_kg }
  expect settled(period, []) fails Problem { place: "closing stock", fault: :too_much }
}
