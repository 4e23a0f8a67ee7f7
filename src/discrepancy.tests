// Who takes a discrepancy, in periods that can be worked by hand.
import ./allocation { allocate }
import ./period { Field, FieldMeter, Fuel, Junction }
import ./samples { day, open_well, produced_by_field, pure, simple_field, two_fields }

// Once Vague has nothing, the other 500 kg fall on Sure and Fair as 1 to 4, wherever the pipes
// meet.
test "a sure field doesn't take the loss that its vague neighbor had no gas to cover" {
  var period = two_fields()
  period.junctions = [Junction { name: "Tee", flows_to: "Shore" }]
  period.terminal.products[0].kg = 1500
  joins_at = each("Tee", "Shore")
  period.fields = [
    simple_field("Sure", joins_at, 1000, 1),
    simple_field("Vague", joins_at, 100, 100),
    simple_field("Fair", "Shore", 1000, 2),
  ]
  expect produced_by_field(period) == [900, 0, 600]
}

test "a sure well doesn't take the loss that a vague one in its field had no gas to cover" {
  var period = two_fields()
  period.junctions = []
  period.terminal.products[0].kg = 1500
  wells = [open_well("Sure", 1000, 1, pure("gas")), open_well("Vague", 100, 100, pure("gas"))]
  period.fields = [Field { ..period.fields[1], wells }, simple_field("Fair", "Shore", 1000, 2)]
  expect produced_by_field(period) == [900, 600]
}

test "a sure meter doesn't take the loss that a vague one beside it had no gas to cover" {
  var period = two_fields()
  period.junctions = []
  period.terminal.products[0].kg = 1500
  period.fields = [simple_field("Both", "Shore", 1000, 1), simple_field("Fair", "Shore", 1000, 2)]
  vague = FieldMeter { kg: 100, uncertainty_percent: 100, composition: pure("gas") }
  period.fields[0].meters.push(vague)
  expect produced_by_field(period) == [900, 600]
}

// Raising Sure by 100 kg to cover the fuel is already more than its part of the surplus.
test "a field that was raised to cover its fuel isn't raised again for a small surplus" {
  var period = two_fields()
  period.junctions[0].fuel = Fuel { kg: 200 }
  period.terminal.products[0].kg = 1050
  period.fields = [simple_field("Sure", "Booster", 100, 10), simple_field("Fair", "Shore", 1000, 2)]
  expect produced_by_field(period) == [200, 1050]
}

test "a metered field's well tests don't move any field's share" {
  var period = day()
  period.fields[0].wells[0].hours_open = 1
  totals = allocate(period).fields.map((_, field) => field.total)
  expect totals == allocate(day()).fields.map((_, field) => field.total)
}
