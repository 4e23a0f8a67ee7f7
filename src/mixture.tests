import ./network { Network }
import ./period { Field, Fuel, Junction, Meter }
import ./samples { pure, show, simple_field, simple_period }
import ./stock { closing_reading }
import ./survey { survey }

// What a meter with no analysis at Hub is taken to have read of gas, oil and H2S.
fn read_at_hub(kg: Kg, fields: [Field], others: [Junction] = []) -> Text {
  hub = Junction { name: "Hub", flows_to: "Shore", meter: Meter { kg, uncertainty_percent: 1 } }
  period = simple_period(0, fields, [hub] + others)
  show(survey(Network(period), period.components)[1].readings.map(of_one => of_one.first()))
}

// The oil's weight is 10,000 to the gas's 100. Passing a meter of 1000 ± 10 kg takes it down to 99.
test "an earlier meter lowers the weights in a later one's mixture, unless it reads zero" {
  (kg, expected) = each((1000, "1100±11 1099±11 none"), (0, "1002±10 1197±12 none"))
  inner = Junction { name: "Inner", flows_to: "Hub", meter: Meter { kg, uncertainty_percent: 1 } }
  fields = [
    simple_field("East", "Hub", 1000),
    simple_field("North", "Inner", 1000, 10, pure("oil")),
  ]
  expect read_at_hub(2199, fields, [inner]) == expected
}

// Inner's 99 kg leaves North's estimate alone, but takes the oil's weight down to 0.98.
test "a meter that's too faint to be believed still lowers the weights in a later one's mixture" {
  inner = Junction {
    name: "Inner",
    flows_to: "Hub",
    meter: Meter { kg: 99, uncertainty_percent: 1 },
  }

  fields = [
    simple_field("East", "Hub", 1000),
    simple_field("North", "Inner", 1000, 10, pure("oil")),
  ]
  expect read_at_hub(2101, fields, [inner]) == "1100±11 1001±10 none"
}

test "each of a field's meters has its own weight in a junction meter's mixture" {
  var field = simple_field("East", "Hub", 1000)
  field.meters += simple_field("East", "Hub", 1000, 3, pure("oil")).meters
  expect read_at_hub(2100, [field]) == "1010±10 1090±11 none"
}

test "a component of a junction meter's mixture stops at zero, and the rest are scaled" {
  fields = [
    simple_field("East", "Hub", 1000),
    simple_field("North", "Hub", 100, 100, pure("oil")),
    simple_field("South", "Hub", 1000, 1, pure("H2S")),
  ]
  expect read_at_hub(1800, fields) == "900±9 none 900±9"
}

// East's 1000 kg of gas and North's 1000 kg of oil meet at Hub, which burns some of them.
fn read_in_line(kg: Kg, fuel: Fuel, opening: [Kg]) -> Text {
  fields = [simple_field("East", "Hub", 1000), simple_field("North", "Hub", 1000, 1, pure("oil"))]
  period = simple_period(0, fields, [Junction { name: "Hub", flows_to: "Shore", fuel }])
  ashore = survey(Network(period), period.components)[0].outflow
  show(closing_reading(Meter { kg, uncertainty_percent: 1 }, ashore, opening, period.components))
}

test "stock with no analysis is what arrives after fuel, and then like the opening stock" {
  fuel = Fuel { kg: 500, composition: pure("gas") }
  expect read_in_line(900, fuel, [30, 0, 10]) == "300±3 600±6 none"
  expect read_in_line(1900, fuel, [30, 0, 10]) == "800±8 1000±10 100±1"
  expect read_in_line(0, fuel, [30, 0, 10]) == "none none none"
}

test "stock with no analysis and no opening is like what arrives, or else what was supplied" {
  expect read_in_line(3000, Fuel { kg: 500, composition: pure("gas") }, [0; 3])
    == "1000±10 2000±20 none"
  expect read_in_line(3000, Fuel { kg: 2000 }, [0; 3]) == "1500±15 1500±15 none"
}
