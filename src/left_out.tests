import ./allocation { allocate }
import ./audit { audit }
import ./composition { Composition, Millionths, Percent }
import ./noisy_periods { mixed_period, with_traces }
import ./period { Fuel, Junction, Period, Product, Reading }
import ./samples { by_mass, closed_well, holding, pure, simple_field, simple_period, verdict }
import ./samples { with_stock }
import ./statement { statement }
import ./stock { Holding }

test "a trace in a product or in fuel is left out, and the statement ends by saying so" {
  fuel = Fuel { kg: 20_000, composition: by_mass([("gas", 99.995), ("H2S", 0.005)]) }
  var period = simple_period(
    1_980_000,
    [
      simple_field("East", "Hub", 1_000_000, test_percent: 20),
      simple_field("West", "Shore", 1_000_000, test_percent: 20),
    ],
    [Junction { name: "Hub", flows_to: "Shore", fuel }],
  )
  period.terminal.products[0].composition = by_mass([("gas", 99.9999), ("H2S", 0.0001)])
  expect statement(period, allocate(period)) == """
    Owner            sales
    East Co        980,000
      East / E1    980,000
    West Co      1,000,000
      West / W1  1,000,000

    Field   produced    fuel      sales
    East   1,000,000  20,000    980,000
      E1   1,000,000  20,000    980,000
    West   1,000,000       0  1,000,000
      W1   1,000,000       0  1,000,000

    Junction         in    fuel        out
    Shore     1,980,000       0  1,980,000
    Hub       1,000,000  20,000    980,000

    Measurement             measured  uncertainty  allocated  change
    East (field meters)    1,000,000       10,000  1,000,000       0
    East / E1 (well test)  1,000,000      200,000  1,000,000       0
    West (field meters)    1,000,000       10,000  1,000,000       0
    West / W1 (well test)  1,000,000      200,000  1,000,000       0

    Left out of "sales": 2 kg of "H2S"
    Left out of the fuel at "Hub": 1 kg of "H2S"

    """
}

// East supplied 8000 kg of gas and 2000 kg of oil, and the shore's analysis also shows H2S.
fn sour_sales(h2s_percent: Percent) -> Period {
  east = simple_field("East", "Shore", 10_000, 1, by_mass([("gas", 80), ("oil", 20)]))
  var period = simple_period(10_000, [east])
  period.terminal.products[0].composition =
    by_mass([("gas", 79.92), ("oil", 20.08 - h2s_percent), ("H2S", h2s_percent)])
  period
}

test "a thousandth of the reading is left out, and a kilogram more is refused" {
  expect verdict(sour_sales(0.11))
    == `terminal "Shore": 11 kg of "H2S" was measured here, but no field upstream supplied any`
  expect allocate(sour_sales(0.1)).fields.values()[0].total.produced.values() == [8000, 2000]
}

test "a trace that's left out of the sales is left out of a small flare too" {
  var period = simple_period(10_000_000, [simple_field("A", "Shore", 10_000_000)])
  period.terminal.products[0].composition = sour(0.06)
  period.terminal.products.push(Product {
    name: "flare",
    kg: 900,
    composition: sour(0.06),
    saleable: false,
  })

  expect statement(period, allocate(period)) == """
    Owner          sales
    A Co      10,000,000
      A / A1  10,000,000

    Field    produced  fuel       sales  flare
    A      10,000,900     0  10,000,000    900
      A1   10,000,900     0  10,000,000    900

    Junction          in  fuel         out
    Shore     10,000,900     0  10,000,900

    Measurement           measured  uncertainty   allocated  change
    A (field meters)    10,000,000      100,000  10,000,900     900
    A / A1 (well test)  10,000,000    1,000,000  10,000,900     900

    Left out of "sales": 6,000 kg of "H2S"
    Left out of "flare": 1 kg of "H2S"

    """
}

// East supplies only gas. The reading is a flare, or else Hub's fuel.
fn with_reading(kg: Reading, composition: Composition, is_fuel: Bool) -> Period {
  hub = Junction { name: "Hub", flows_to: "Shore" }
  var period = simple_period(100_000, [simple_field("East", "Hub", 100_000)], [hub])
  if is_fuel {
    period.junctions[0].fuel = Fuel { kg, composition }
  } else {
    period.terminal.products.push(Product { name: "flare", kg, composition, saleable: false })
  }

  period
}

fn sour(h2s: Percent) -> Composition { by_mass([("gas", 100 - h2s), ("H2S", h2s)]) }

test "a component of up to 0.1% is a trace, whatever the size of the reading" (
  kg: u16,
  less: u16,
  is_fuel: Bool,
) {
  period = with_reading(Int(kg), sour(Millionths.units(100_000 - Int(less))), is_fuel)
  audit(period, allocate(period))
}

test "the limit for a trace is rounded up to a whole kilogram, and no further" {
  (kg, h2s, left_out) = each(
    (2, Percent(50), 1),
    (1000, Percent(0.2), 0),
    (1001, Percent(0.2), 2),
    (1001, Percent(0.3), 0),
  )
  period = with_reading(kg, sour(h2s), each(false, true))
  if left_out == 0 {
    expect verdict(period).contains("no field upstream supplied any")
  } else {
    expect allocate(period).left_out.map(line => line.kg) == [left_out]
  }
}

test "a reading with nothing to make up its trace is refused" {
  expect verdict(with_reading(1, pure("H2S"), each(false, true)))
    .ends_with(`1 kg of "H2S" was measured here, but no field upstream supplied any`)
}

test "the JSON ends with what was left out, even if that's nothing" {
  expect json.encode(allocate(sour_sales(0.1)))
    .ends_with(`,"left_out":[{"site":"Shore","product":"sales","component":"H2S","kg":10}]}`)
  expect json.encode(allocate(sour_sales(0))).ends_with(`,"left_out":[]}`)
}

test "the components that no field supplied count together as one trace" {
  var period = simple_period(10_000, [simple_field("East", "Shore", 10_000)])
  period.terminal.products[0].composition = by_mass([("gas", 99.9), ("H2S", 0.06), ("oil", 0.04)])
  expect allocate(period).left_out.map(line => "{line.component} {line.kg}") == ["oil 4", "H2S 6"]
  period.terminal.products[0].composition = by_mass([("gas", 99.89), ("H2S", 0.06), ("oil", 0.05)])
  expect verdict(period).contains("no field upstream supplied any")
}

test "a component that rounds to no kilograms isn't reported" {
  expect allocate(sour_sales(0.001)).left_out.is_empty()
}

test "fuel loses a trace that only joins further down, and is listed in the input's order" {
  fuel = Fuel { kg: 2000, composition: by_mass([("gas", 99.9), ("H2S", 0.1)]) }
  var period = simple_period(
    6100,
    [simple_field("East", "Far", 10_000), simple_field("Sour", "Shore", 100, 1, pure("H2S"))],
    [
      Junction { name: "Far", flows_to: "Near", fuel },
      Junction { name: "Near", flows_to: "Shore", fuel },
    ],
  )
  period.terminal.products[0].composition = by_mass([("gas", 99.95), ("H2S", 0.05)])
  allocation = allocate(period)
  expect json.encode(allocation.left_out)
    == `[{"site":"Far","component":"H2S","kg":2},{"site":"Near","component":"H2S","kg":2}]`
  expect allocation.fields.values()[1].total.produced.get("H2S") == 3
}

test "a name can't put control characters in the lines about what was left out" {
  var period = sour_sales(0.1)
  period.terminal.products[0].name = "a\n\u{9b}\u{202e}"
  expect statement(period, allocate(period))
    .ends_with("\n\nLeft out of \"a\\n\u{fffd}\u{fffd}\": 10 kg of \"H2S\"\n")
}

test "traces that no field supplied change nobody's share" (seed: u64, trace_seed: u64) {
  period = mixed_period(seed)
  traced = with_traces(period, trace_seed)
  audit(traced, allocate(traced))
  expect allocate(traced).fields == allocate(period).fields
}

// A shut-in field holds from none of the H2S that the products show to all of it, in two wells. The
// products show either a trace or some percent, which then has to be nearly all in stock.
test "however short a stock is, it lands, and only the shortfall has to be a trace" (
  seed: u64,
  trace_seed: u64,
  is_sour: Bool,
  shortness: u8,
) {
  var period = with_stock(with_traces(mixed_period(seed), trace_seed), 0)
  if is_sour {
    period.terminal.products.push(Product {
      name: "acid gas",
      kg: 500_000,
      composition: by_mass([("methane", 90), ("H2S", 10)]),
    })
  }

  // A stock that just covers the products would be overdrawn by making up another trace.
  if shortness == 0 {
    for edit product in period.terminal.products {
      match edit product.composition {
        :mass_percent(parts) | :mole_percent(parts) => parts["helium"] = 0
      }
    }
  }

  shown = period.terminal.products.sum(product => {
    product.composition.split(product.kg, period.components)[0]
  })

  held = shown - if is_sour { Int(shortness) } else { (shown * Int(shortness)).ceil_div(255) }
  var old_field = simple_field("Old", "Shore", 0, 1, pure("H2S"))
  old_field.wells.push(closed_well("O2"))
  period.fields.push(old_field)
  opening = [
    holding("Old", held / 3, "H2S"),
    Holding { ..holding("Old", held - held / 3, "H2S"), well: "O2" },
  ]
  allocation = allocate(period, opening)
  audit(period, allocation, opening)
  expect allocation.left_out
      .filter(line => line.product is not none and line.component == "H2S")
      .sum(line => line.kg)
    == shown - held
}
