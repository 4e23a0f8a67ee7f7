import ./allocation { allocate }
import ./period { Period, Product, Reading }
import ./samples { by_mass, pure, simple_field, simple_period, verdict, well_tested }

// A reads 10,000,000 kg, of which 10 kg is oil, and B was entered as closed.
fn faint_oil(sales_kg: Reading, oil_kg: Reading) -> Period {
  mixture = by_mass([("gas", 99.9999), ("oil", 0.0001)])
  var fields = [
    well_tested(simple_field("A", "Shore", 10_000_000, 1, mixture)),
    simple_field("B", "Shore", 0),
  ]
  fields[1].meters = []
  var period = simple_period(sales_kg, fields)
  period.terminal.products.push(Product { name: "oil", kg: oil_kg, composition: pure("oil") })
  period
}

test "a field that read 10 kg of oil isn't paid for 50,000 kg" {
  expect verdict(faint_oil(10_000_000, 50_000))
    == `terminal "Shore": 50,000 kg of "oil" landed, more than ten times the 10 kg that the fields read`
}

test "a thousandth of all the products may land beyond the allowance, and no more" {
  expect allocate(faint_oil(9_989_900, 10_100)).owners.map((_, owner) => owner.products.values())
    == [[9_989_900, 10_100], [0, 0]]
  expect verdict(faint_oil(9_989_899, 10_101)).contains("ten times")
  expect verdict(faint_oil(9_989_899, 10_100)).contains("ten times")
}
