// Who takes a discrepancy, in periods that can be worked by hand.
import ./allocation { allocate }
import ./period { Field, FieldMeter, Fuel, Junction, Well }
import ./samples { day, open_well, produced_by_field, pure, simple_field, simple_period }
import ./samples { two_fields }
import ./statement { statement }

// Once Vague has nothing, the other 500 kg fall on Sure and Fair as 1 to 4, wherever the pipes
// meet.
test "a sure field doesn't take the loss that its vague neighbor had no gas to cover" {
  var period = two_fields()
  period.junctions = [Junction { name: "Tee", flows_to: "Shore" }]
  period.terminal.products[0].kg = 1500
  joins_at = each("Tee", "Shore")
  period.fields = [
    simple_field("Sure", joins_at, 1000, 1),
    simple_field("Vague", joins_at, 100, 100),
    simple_field("Fair", "Shore", 1000, 2),
  ]
  expect produced_by_field(period) == [900, 0, 600]
}

test "a sure well doesn't take the loss that a vague one in its field had no gas to cover" {
  var period = two_fields()
  period.junctions = []
  period.terminal.products[0].kg = 1500
  wells = [open_well("Sure", 1000, 1, pure("gas")), open_well("Vague", 100, 100, pure("gas"))]
  period.fields = [Field { ..period.fields[1], wells }, simple_field("Fair", "Shore", 1000, 2)]
  expect produced_by_field(period) == [900, 600]
}

test "a sure meter doesn't take the loss that a vague one beside it had no gas to cover" {
  var period = two_fields()
  period.junctions = []
  period.terminal.products[0].kg = 1500
  period.fields = [simple_field("Both", "Shore", 1000, 1), simple_field("Fair", "Shore", 1000, 2)]
  vague = FieldMeter { kg: 100, uncertainty_percent: 100, composition: pure("gas") }
  period.fields[0].meters.push(vague)
  expect produced_by_field(period) == [900, 600]
}

// Raising Sure by 100 kg to cover the fuel is already more than its part of the surplus.
test "a field that was raised to cover its fuel isn't raised again for a small surplus" {
  var period = two_fields()
  period.junctions[0].fuel = Fuel { kg: 200 }
  period.terminal.products[0].kg = 1050
  period.fields = [simple_field("Sure", "Booster", 100, 10), simple_field("Fair", "Shore", 1000, 2)]
  expect produced_by_field(period) == [200, 1050]
}

test "a metered field's well tests don't move any field's share" {
  var period = day()
  period.fields[0].wells[0].hours_open = 1
  totals = allocate(period).fields.map((_, field) => field.total)
  expect totals == allocate(day()).fields.map((_, field) => field.total)
}

test "a vague well stops at zero, and a closed one gets nothing whatever its test says" {
  wells = [
    open_well("A1", 1000, 1, pure("gas")),
    open_well("A2", 100, 100, pure("gas")),
    Well { ..open_well("A3", 500_000, 10, pure("gas")), hours_open: 0 },
  ]
  fields = [
    Field { ..simple_field("A", "Tee", 0), meters: [], wells },
    simple_field("B", "Shore", 1000, 2),
  ]
  period = simple_period(1500, fields, [Junction { name: "Tee", flows_to: "Shore" }])
  expect statement(period, allocate(period)) == """
    Owner     sales
    A Co        900
      A / A1    900
      A / A2      0
      A / A3      0
    B Co        600
      B / B1    600

    Field  produced  fuel  sales
    A           900     0    900
      A1        900     0    900
      A2          0     0      0
      A3          0     0      0
    B           600     0    600
      B1        600     0    600

    Junction     in  fuel    out
    Shore     1,500     0  1,500
    Tee         900     0    900

    Measurement         measured  uncertainty  allocated  change
    A / A1 (well test)     1,000           10        900    -100  suspect
    A / A2 (well test)       100          100          0    -100
    B (field meters)       1,000           20        600    -400  suspect
    B / B1 (well test)     1,000          100        600    -400  suspect

    """
}
