import ./allocation { allocate }
import ./audit { audit }
import ./composition { Composition, Millionths, Percent }
import ./noisy_periods { mixed_period, with_traces }
import ./period { Fuel, Junction, Period, Product, Reading }
import ./samples { by_mass, closed_well, compressor, day, east_and_west, holding, liquids }
import ./samples { open_well, pure, shut_in_field, simple_field, simple_period, verdict }
import ./samples { with_stock }
import ./statement { statement }

test "a trace in a product or in fuel is left out, and the statement ends by saying so" {
  fuel = Fuel { kg: 20_000, composition: by_mass([("gas", 99.995), ("H2S", 0.005)]) }
  var period = simple_period(
    1_980_000,
    [
      simple_field("East", "Hub", 1_000_000, test_percent: 20),
      simple_field("West", "Shore", 1_000_000, test_percent: 20),
    ],
    [Junction { name: "Hub", flows_to: "Shore", fuel }],
  )
  period.terminal.products[0].composition = by_mass([("gas", 99.9999), ("H2S", 0.0001)])
  expect statement(period, allocate(period)) == """
    Owner            sales
    East Co        980,000
      East / E1    980,000
    West Co      1,000,000
      West / W1  1,000,000

    Field   produced    fuel      sales
    East   1,000,000  20,000    980,000
      E1   1,000,000  20,000    980,000
    West   1,000,000       0  1,000,000
      W1   1,000,000       0  1,000,000

    Junction         in    fuel        out
    Shore     1,980,000       0  1,980,000
    Hub       1,000,000  20,000    980,000

    Measurement             measured  uncertainty  allocated  change
    East (field meters)    1,000,000       10,000  1,000,000       0
    East / E1 (well test)  1,000,000      200,000  1,000,000       0
    West (field meters)    1,000,000       10,000  1,000,000       0
    West / W1 (well test)  1,000,000      200,000  1,000,000       0

    Left out of "sales": 2 kg of "H2S"
    Left out of the fuel at "Hub": 1 kg of "H2S"

    """
}

// East supplied 8000 kg of gas and 2000 kg of oil, and the shore's analysis also shows H2S.
fn sour_sales(h2s_percent: Percent) -> Period {
  east = simple_field("East", "Shore", 10_000, 1, by_mass([("gas", 80), ("oil", 20)]))
  var period = simple_period(10_000, [east])
  period.terminal.products[0].composition =
    by_mass([("gas", 79.92), ("oil", 20.08 - h2s_percent), ("H2S", h2s_percent)])
  period
}

test "a thousandth of the reading is left out, and a kilogram more is refused" {
  expect verdict(sour_sales(0.11))
    == `terminal "Shore": 11 kg of "H2S" was measured here, but no field upstream supplied any`
  expect allocate(sour_sales(0.1)).fields.values()[0].total.produced.values() == [8000, 2000]
}

test "a trace that's left out of the sales is left out of a small flare too" {
  var period = simple_period(10_000_000, [simple_field("A", "Shore", 10_000_000)])
  period.terminal.products[0].composition = sour(0.06)
  period.terminal.products.push(Product {
    name: "flare",
    kg: 900,
    composition: sour(0.06),
    saleable: false,
  })

  expect statement(period, allocate(period)) == """
    Owner          sales
    A Co      10,000,000
      A / A1  10,000,000

    Field    produced  fuel       sales  flare
    A      10,000,900     0  10,000,000    900
      A1   10,000,900     0  10,000,000    900

    Junction          in  fuel         out
    Shore     10,000,900     0  10,000,900

    Measurement           measured  uncertainty   allocated  change
    A (field meters)    10,000,000      100,000  10,000,900     900
    A / A1 (well test)  10,000,000    1,000,000  10,000,900     900

    Left out of "sales": 6,000 kg of "H2S"
    Left out of "flare": 1 kg of "H2S"

    """
}

// East supplies only gas. The reading is a flare, or else Hub's fuel.
fn with_reading(kg: Reading, composition: Composition, is_fuel: Bool) -> Period {
  hub = Junction { name: "Hub", flows_to: "Shore" }
  var period = simple_period(100_000, [simple_field("East", "Hub", 100_000)], [hub])
  if is_fuel {
    period.junctions[0].fuel = Fuel { kg, composition }
  } else {
    period.terminal.products.push(Product { name: "flare", kg, composition, saleable: false })
  }

  period
}

fn sour(h2s: Percent) -> Composition { by_mass([("gas", 100 - h2s), ("H2S", h2s)]) }

test "a component of up to 0.1% is a trace, whatever the size of the reading" (
  kg: u16,
  less: u16,
  is_fuel: Bool,
) {
  period = with_reading(Int(kg), sour(Millionths.units(100_000 - Int(less))), is_fuel)
  audit(period, allocate(period))
}

test "the limit for a trace is rounded up to a whole kilogram, and no further" {
  (kg, h2s, left_out) = each(
    (2, Percent(50), 1),
    (1000, Percent(0.2), 0),
    (1001, Percent(0.2), 2),
    (1001, Percent(0.3), 0),
  )
  period = with_reading(kg, sour(h2s), each(false, true))
  if left_out == 0 {
    expect verdict(period).contains("no field upstream supplied any")
  } else {
    expect allocate(period).left_out.map(line => line.kg) == [left_out]
  }
}

test "a reading with nothing to make up its trace is refused" {
  expect verdict(with_reading(1, pure("H2S"), each(false, true)))
    .ends_with(`1 kg of "H2S" was measured here, but no field upstream supplied any`)
}

test "the JSON ends with what was left out, even if that's nothing" {
  expect json.encode(allocate(sour_sales(0.1)))
    .ends_with(`,"left_out":[{"site":"Shore","product":"sales","component":"H2S","kg":10}]}`)
  expect json.encode(allocate(sour_sales(0))).ends_with(`,"left_out":[]}`)
}

test "the components that no field supplied count together as one trace" {
  var period = simple_period(10_000, [simple_field("East", "Shore", 10_000)])
  period.terminal.products[0].composition = by_mass([("gas", 99.9), ("H2S", 0.06), ("oil", 0.04)])
  expect allocate(period).left_out.map(line => "{line.component} {line.kg}") == ["oil 4", "H2S 6"]
  period.terminal.products[0].composition = by_mass([("gas", 99.89), ("H2S", 0.06), ("oil", 0.05)])
  expect verdict(period).contains("no field upstream supplied any")
}

test "a component that rounds to no kilograms isn't reported" {
  expect allocate(sour_sales(0.001)).left_out.is_empty()
}

test "fuel loses a trace that only joins further down, and is listed in the input's order" {
  fuel = Fuel { kg: 2000, composition: by_mass([("gas", 99.9), ("H2S", 0.1)]) }
  var period = simple_period(
    6100,
    [simple_field("East", "Far", 10_000), simple_field("Sour", "Shore", 100, 1, pure("H2S"))],
    [
      Junction { name: "Far", flows_to: "Near", fuel },
      Junction { name: "Near", flows_to: "Shore", fuel },
    ],
  )
  period.terminal.products[0].composition = by_mass([("gas", 99.95), ("H2S", 0.05)])
  allocation = allocate(period)
  expect json.encode(allocation.left_out)
    == `[{"site":"Far","component":"H2S","kg":2},{"site":"Near","component":"H2S","kg":2}]`
  expect allocation.fields.values()[1].total.produced.get("H2S") == 3
}

test "a name can't put control characters in the lines about what was left out" {
  var period = sour_sales(0.1)
  period.terminal.products[0].name = "a\n\u{9b}\u{202e}"
  expect statement(period, allocate(period))
    .ends_with("\n\nLeft out of \"a\\n\u{fffd}\u{fffd}\": 10 kg of \"H2S\"\n")
}

test "traces that no field supplied change nobody's share" (seed: u64, trace_seed: u64) {
  period = mixed_period(seed)
  traced = with_traces(period, trace_seed)
  audit(traced, allocate(traced))
  expect allocate(traced).fields == allocate(period).fields
}

// A shut-in field holds from none of the H2S that the products show to all of it, in two wells. The
// products show either a trace or some percent, which then has to be nearly all in stock.
test "however short a stock is, it lands, and only the shortfall has to be a trace" (
  seed: u64,
  trace_seed: u64,
  is_sour: Bool,
  shortness: u8,
) {
  var period = with_stock(with_traces(mixed_period(seed), trace_seed), 0)
  if is_sour {
    period.terminal.products.push(Product {
      name: "acid gas",
      kg: 500_000,
      composition: by_mass([("methane", 90), ("H2S", 10)]),
    })
  }

  // A stock that just covers the products would be overdrawn by making up another trace.
  if shortness == 0 {
    for edit product in period.terminal.products {
      match edit product.composition {
        :mass_percent(parts) | :mole_percent(parts) => parts["helium"] = 0
      }
    }
  }

  shown = period.terminal.products.sum(product => {
    product.composition.split(product.kg, period.components)[0]
  })

  held = shown - if is_sour { Int(shortness) } else { (shown * Int(shortness)).ceil_div(255) }
  var old_field = simple_field("Old", "Shore", 0, 1, pure("H2S"))
  old_field.wells.push(closed_well("O2"))
  period.fields.push(old_field)
  opening = [
    holding("Old", held / 3, "H2S"),
    Holding { ..holding("Old", held - held / 3, "H2S"), well: "O2" },
  ]
  allocation = allocate(period, opening)
  audit(period, allocation, opening)
  expect allocation.left_out
      .filter(line => line.product is not none and line.component == "H2S")
      .sum(line => line.kg)
    == shown - held
}

test "stock that's a little short all lands, and is divided by what each product shows" {
  fields = [simple_field("A", "Shore", 11_995_000), shut_in_field("B")]
  var period = with_stock(simple_period(10_000_000, fields), 0)
  period.terminal.products[0].composition = by_mass([("gas", 99.95992), ("oil", 0.04008)])
  composition = by_mass([("gas", 99.9499), ("oil", 0.0501)])
  period.terminal.products.push(Product { name: "export", kg: 2_000_000, composition })
  expect statement(period, allocate(period, [holding("B", 5000, "oil")])) == """
    Owner         sales     export
    A Co      9,996,000  1,999,000
      A / A1  9,996,000  1,999,000
    B Co          4,000      1,000
      B / B1      4,000      1,000

    Field    produced  fuel      sales     export  opening  closing
    A      11,995,000     0  9,996,000  1,999,000        0        0
      A1   11,995,000     0  9,996,000  1,999,000        0        0
    B               0     0      4,000      1,000    5,000        0
      B1            0     0      4,000      1,000    5,000        0

    Junction          in  fuel         out  opening  closing
    Shore     11,995,000     0  12,000,000    5,000        0

    Measurement           measured  uncertainty   allocated  change
    A (field meters)    11,995,000      119,950  11,995,000       0
    A / A1 (well test)  11,995,000    1,199,500  11,995,000       0
    Shore (line stock)           0            0           0       0

    Left out of "sales": 8 kg of "oil"
    Left out of "export": 2 kg of "oil"

    """
}

// East supplies 10,000 kg of gas, and the sales show 5 kg of oil.
fn wet_sales() -> Period {
  var period = with_stock(east_and_west(10_000, 10_000, 0), 0)
  period.terminal.products[0].composition = by_mass([("gas", 99.95), ("oil", 0.05)])
  period
}

test "a trace lands from a stock that covers it, and only what that lacks is left out" {
  covered = allocate(wet_sales(), [holding("West", 5, "oil")])
  expect covered.left_out.is_empty() and covered.closing_stock == []
  short = allocate(wet_sales(), [holding("West", 4, "oil")])
  expect short.left_out.map(line => line.kg) == [1] and short.closing_stock == []
  expect short.owners.map((_, owner) => owner.products.values()) == [[9996], [4]]
}

test "a product that's all stock has nothing to make up a shortfall" {
  var period = wet_sales()
  period.terminal.products.push(liquids(100))
  expect verdict(period, [holding("West", 105, "oil")]) == "accepted"
  expect verdict(period, [holding("West", 104, "oil")])
    == `terminal "Shore": 105 kg of "oil" was measured here, but no field upstream supplied any, `
      + "and the 104 kg in the opening stock doesn't cover the products"

  // With only 3 kg, it gets the odd kilogram, and the sales are short.
  period.terminal.products[1].kg = 3
  expect allocate(period, [holding("West", 7, "oil")]).left_out.map(line => line.product)
    == ["sales"]
}

test "a tied kilogram of short stock goes to the first product" {
  var period = wet_sales()
  period.terminal.products.push(Product { ..period.terminal.products[0], name: "export" })
  expect allocate(period, [holding("West", 7, "oil")]).left_out.map(line => line.kg) == [1, 2]
}

test "a shortfall counts together with the product's other traces" {
  var period = wet_sales()
  period.terminal.products[0].composition = by_mass([("gas", 98.94), ("oil", 1), ("H2S", 0.06)])
  expect allocate(period, [holding("West", 96, "oil")]).left_out.map(line => line.kg) == [4, 6]
  expect verdict(period, [holding("West", 95, "oil")]).contains("doesn't cover the products")
}

// The sales show 100 kg of oil and 6 kg of H2S, and the fuel shows 1 kg of oil. A supplies only
// gas.
fn wet_sales_and_fuel() -> Period {
  fuel = Fuel { kg: 500, composition: by_mass([("gas", 99.8), ("oil", 0.2)]) }
  var fields = [simple_field("A", "Hub", 10_404), shut_in_field("B")]
  fields[0].wells = [open_well("A1", 10_400)]
  var period = simple_period(10_000, fields, [Junction { name: "Hub", flows_to: "Shore", fuel }])
  period.terminal.products[0].composition = by_mass([("gas", 98.94), ("oil", 1), ("H2S", 0.06)])
  with_stock(period, 0)
}

test "stock makes up none of a trace in fuel, which is reported after the products' shortfalls" {
  period = wet_sales_and_fuel()
  expect statement(period, allocate(period, [holding("B", 96, "oil")])) == """
    Owner     sales
    A Co      9,904
      A / A1  9,904
    B Co         96
      B / B1     96

    Field  produced  fuel  sales  opening  closing
    A        10,404   500  9,904        0        0
      A1     10,404   500  9,904        0        0
    B             0     0     96       96        0
      B1          0     0     96       96        0

    Junction      in  fuel     out  opening  closing
    Shore      9,904     0  10,000       96        0
    Hub       10,404   500   9,904        0        0

    Measurement         measured  uncertainty  allocated  change
    A (field meters)      10,404          104     10,404       0
    A / A1 (well test)    10,400        1,040     10,404       4
    Shore (line stock)         0            0          0       0

    Left out of "sales": 4 kg of "oil"
    Left out of "sales": 6 kg of "H2S"
    Left out of the fuel at "Hub": 1 kg of "oil"

    """
  expect verdict(period, [holding("B", 95, "oil")])
    == `terminal "Shore": 100 kg of "oil" was measured here, but no field upstream supplied any, `
      + "and the 95 kg in the opening stock doesn't cover the products"
}

test "a shortfall can't scale another component past its stock" {
  var period = wet_sales()
  period.terminal.products[0].composition = by_mass([("gas", 49), ("oil", 49), ("H2S", 2)])
  short = holding("West", 190, "H2S")
  expect verdict(period, [holding("West", 4905, "oil"), short]) == "accepted"
  expect verdict(period, [holding("West", 4904, "oil"), short]).contains(`4,905 kg of "oil"`)
}

test "leaving out a trace can't scale a component up past the stock that there is" {
  var period = wet_sales()
  period.terminal.products[0].composition = by_mass([("gas", 49.98), ("oil", 50), ("H2S", 0.02)])
  expect verdict(period, [holding("West", 5001, "oil")]) == "accepted"
  expect verdict(period, [holding("West", 5000, "oil")]).contains(`5,001 kg of "oil"`)
}

// Only the second field supplies any oil, and it joins below Hub.
test "even a kilogram with no origin is refused, where it landed or was burned" {
  fields = [simple_field("East", "Hub", 1000), simple_field("Oily", "Shore", 10, 1, pure("oil"))]
  burning = simple_period(1000, fields, [compressor("Hub", "Shore", 7, pure("oil"))])
  expect allocate(burning) fails Problem { place: `junction "Hub"`, fault: :unsupplied("oil", 7) }
  expect allocate(east_and_west(1, 0, 0)) fails Problem {
    place: `terminal "Shore"`,
    fault: :unsupplied("gas", 1),
  }
}

test "a component that landed but wasn't supplied is refused" {
  var period = day()
  period.fields[2].meters[0].composition = pure("methane")
  expect allocate(period) fails Problem {
    place: `terminal "Shore"`,
    fault: :unsupplied("CO2", 118_000),
  }
}

test "fuel can't hold a component that only joins further down" {
  var period = day()
  period.junctions[1].fuel = Fuel { kg: 5, composition: pure("CO2") }
  expect allocate(period) fails Problem {
    place: `junction "North hub"`,
    fault: :unsupplied("CO2", 5),
  }
}
