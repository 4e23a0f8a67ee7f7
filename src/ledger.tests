import ./period { Fuel, Period }
import ./samples { day, pure }

fn settled(period: Period) -> List<Ledger> {
  settle(Network(period), period.components, period.terminal.products)
}

test "the only sour field gets all the CO2, and it goes to the vent" {
  co2 = settled(day())[4]
  expect co2.outflows == [118_000, 118_000, 0, 118_000, 0, 0]
  expect co2.accounts[3]
    == Account { opening: 0, produced: 118_000, fuel: [], products: [0, 0, 118_000], closing: 0 }
}

test "a component that landed but wasn't supplied is refused" {
  var period = day()
  period.fields[2].meters[0].composition = pure("methane")
  expect settled(period) fails Problem {
    place: `terminal "Shore"`,
    fault: :unsupplied("CO2", 118_000),
  }
}

test "fuel can't hold a component that only joins further down" {
  var period = day()
  period.junctions[1].fuel = Fuel { kg: 5, composition: pure("CO2") }
  expect settled(period) fails Problem {
    place: `junction "North hub"`,
    fault: :unsupplied("CO2", 5),
  }
}
