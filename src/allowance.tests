import ./allocation { allocate }
import ./period { Period, Product, Rate, Reading, Well, WellTest }
import ./samples { by_mass, holding, pure, shut_in_field, simple_field, simple_period, verdict }
import ./samples { with_stock }

// A reads 10,000,000 kg, of which 10 kg is oil, and B was entered as closed.
fn faint_oil(sales_kg: Reading, oil_kg: Reading) -> Period {
  mixture = by_mass([("gas", 99.9999), ("oil", 0.0001)])
  fields = [simple_field("A", "Shore", 10_000_000, 1, mixture), shut_in_field("B")]
  var period = simple_period(sales_kg, fields)
  period.terminal.products.push(Product { name: "oil", kg: oil_kg, composition: pure("oil") })
  period
}

test "a field that read 10 kg of oil isn't paid for 50,000 kg" {
  expect verdict(faint_oil(10_000_000, 50_000))
    == `terminal "Shore": 50,000 kg of "oil" landed, more than ten times the 10 kg that the fields read`
}

test "a thousandth of all the products may land beyond the allowance, and no more" {
  expect allocate(faint_oil(9_989_900, 10_100)).owners.map((_, owner) => owner.products.values())
    == [[9_989_900, 10_100], [0, 0]]
  expect verdict(faint_oil(9_989_899, 10_101)).contains("ten times")
  expect verdict(faint_oil(9_989_899, 10_100)).contains("ten times")
}

test "the opening stock adds to the allowance just once" {
  period = with_stock(faint_oil(9_950_000, 50_000), 0)
  expect verdict(period, [holding("B", 39_900, "oil")]) == "accepted"
  expect verdict(period, [holding("B", 39_899, "oil")])
    == `terminal "Shore": 50,000 kg of "oil" landed, more than ten times the 10 kg that the fields read, `
      + "plus the 39,899 kg in the opening stock"
}

// In floats, 0.145 times 100 is a little less than 14.5.
test "an allowance adds up meters and tests, and then rounds to the nearest kilogram" {
  (rate, read_kg) = each((Rate(0.144999), 24), (Rate(0.145), 25))
  var period = faint_oil(10_000_000, 50_000)
  tested = WellTest { kg_per_hour: rate, uncertainty_percent: 10, composition: pure("oil") }
  period.fields[1].wells = [Well { name: "B1", hours_open: 100, test: tested }]
  expect verdict(period).contains("ten times the {read_kg} kg")
  period.fields[0].meters[0].composition = pure("gas")
  expect verdict(period).contains("ten times the {read_kg - 10} kg")
}

test "what landed counts the kilograms that made up a trace" {
  var period = faint_oil(9_989_900, 10_101)
  period.terminal.products[1].composition = by_mass([("oil", 99.95), ("H2S", 0.05)])
  expect verdict(period).contains(`10,101 kg of "oil" landed`)
}

test "the first component over its allowance is named, unless there's another reason to refuse" {
  var period = faint_oil(200_000_000, 500_000)
  expect verdict(period).contains(`200,000,000 kg of "gas" landed`)
  period.terminal.products.push(Product { name: "acid", kg: 10, composition: pure("H2S") })
  expect verdict(period).contains("no field upstream supplied any")
}
