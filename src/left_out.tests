import ./allocation { allocate }
import ./composition { Percent }
import ./period { Fuel, Junction, Period }
import ./samples { by_mass, simple_field, simple_period, verdict }
import ./statement { statement }

test "a trace in a product or in fuel is left out, and the statement ends by saying so" {
  fuel = Fuel { kg: 20_000, composition: by_mass([("gas", 99.995), ("H2S", 0.005)]) }
  var period = simple_period(
    1_980_000,
    [simple_field("East", "Hub", 1_000_000), simple_field("West", "Shore", 1_000_000)],
    [Junction { name: "Hub", flows_to: "Shore", fuel }],
  )
  period.terminal.products[0].composition = by_mass([("gas", 99.9999), ("H2S", 0.0001)])
  expect statement(period, allocate(period)) == """
    Owner            sales
    East Co        980,000
      East / E1    980,000
    West Co      1,000,000
      West / W1  1,000,000

    Field   produced    fuel      sales
    East   1,000,000  20,000    980,000
      E1   1,000,000  20,000    980,000
    West   1,000,000       0  1,000,000
      W1   1,000,000       0  1,000,000

    Junction         in    fuel        out
    Shore     1,980,000       0  1,980,000
    Hub       1,000,000  20,000    980,000

    Measurement             measured  uncertainty  allocated  change
    East (field meters)    1,000,000       10,000  1,000,000       0
    East / E1 (well test)  1,000,000      200,000  1,000,000       0
    West (field meters)    1,000,000       10,000  1,000,000       0
    West / W1 (well test)  1,000,000      200,000  1,000,000       0

    Left out of "sales": 2 kg of "H2S"
    Left out of the fuel at "Hub": 1 kg of "H2S"

    """
}

// East supplied 8000 kg of gas and 2000 kg of oil, and the shore's analysis also shows H2S.
fn sour_sales(h2s_percent: Percent) -> Period {
  east = simple_field("East", "Shore", 10_000, 1, by_mass([("gas", 80), ("oil", 20)]))
  var period = simple_period(10_000, [east])
  period.terminal.products[0].composition =
    by_mass([("gas", 79.92), ("oil", 20.08 - h2s_percent), ("H2S", h2s_percent)])
  period
}

test "a thousandth of the reading is left out, and a kilogram more is refused" {
  expect verdict(sour_sales(0.11))
    == `terminal "Shore": 11 kg of "H2S" was measured here, but no field upstream supplied any`
  expect allocate(sour_sales(0.1)).fields.values()[0].total.produced.values() == [8000, 2000]
}
