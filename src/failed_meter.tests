import ./allocation { allocate }
import ./period { FieldMeter, Fuel, Junction, Meter, Reading, Well, WellTest }
import ./samples { east_and_west, simple_field, simple_period, verdict }
import ./statement { statement }

test "a field's meter that reads nothing while its wells flow is refused" {
  var period = east_and_west(2000, 1000, 1000)
  period.fields[0].meters[0].kg = 0
  expect verdict(period)
    == `field "East": its meters read 0 kg, less than a tenth of the 1,000 kg that its well tests show, so a meter may have failed`
}

// East reads 1000 kg, and flows through Hub. West's meter reads exactly a tenth of its well test.
fn behind_hub(meter_kg: Reading, fuel_kg: Reading) -> Period {
  meter = Meter { kg: meter_kg, uncertainty_percent: 1 }
  hub = Junction { name: "Hub", flows_to: "Shore", meter, fuel: Fuel { kg: fuel_kg } }
  var west = simple_field("West", "Shore", 1000, test_percent: 20)
  west.meters[0].kg = 100
  simple_period(160, [simple_field("East", "Hub", 1000, test_percent: 20), west], [hub])
}

test "a junction's meter that's stuck at 1 kg is refused" {
  hub = Junction { name: "Hub", flows_to: "Shore", meter: Meter { kg: 1, uncertainty_percent: 2 } }
  fields = [simple_field("East", "Hub", 1000), simple_field("West", "Shore", 1000)]
  expect verdict(simple_period(2000, fields, [hub]))
    == `junction "Hub": its meter and the fuel burned up to there come to 1 kg, less than a tenth of the 1,000 kg that the fields behind it read, so the meter may have failed`
}

// Its 60 kg is under a tenth of the 960 kg that's expected after fuel, so it moves nobody's share.
test "a junction's meter hasn't failed if it and the fuel come to exactly a tenth" {
  expect verdict(behind_hub(59, 40)).contains("failed")
  expect verdict(behind_hub(60, 39)).contains("failed")
  period = behind_hub(60, 40)
  expect statement(period, allocate(period)) == """
    Owner        sales
    East Co         69
      East / E1     69
    West Co         91
      West / W1     91

    Field  produced  fuel  sales
    East        109    40     69
      E1        109    40     69
    West         91     0     91
      W1         91     0     91

    Junction   in  fuel  out
    Shore     160     0  160
    Hub       109    40   69

    Measurement            measured  uncertainty  allocated  change
    Hub (junction meter)         60            1         69       9  suspect
    East (field meters)       1,000           10        109    -891  suspect
    East / E1 (well test)     1,000          200        109    -891  suspect
    West (field meters)         100            1         91      -9  suspect
    West / W1 (well test)     1,000          200         91    -909  suspect

    """
}

test "a junction's meter is set against all the fuel and fields upstream, and no others" {
  var period = behind_hub(each(59, 60), 10)
  period.junctions.push(Junction { name: "Far", flows_to: "Hub", fuel: Fuel { kg: 30 } })
  period.junctions.push(Junction { name: "Side", flows_to: "Shore", fuel: Fuel { kg: 50 } })
  period.fields[0].flows_to = "Far"
  period.fields[1].flows_to = "Side"
  expect (verdict(period) == "accepted") == (period.junctions[0].meter?.kg == 60)
}

test "a field's meters count together in the test for a failed meter" {
  var period = behind_hub(60, 40)
  edit meters = period.fields[1].meters
  meters.push(FieldMeter { ..meters[0], kg: 0 })
  expect verdict(period) == "accepted"
}

// In floats, 0.07 times 10,000 is a little more than 700.
test "well tests are added up exactly, and a closed well adds nothing" {
  var period = simple_period(70, [simple_field("East", "Shore", 70)])
  tested = WellTest { kg_per_hour: 0.07, uncertainty_percent: 20 }
  period.fields[0].wells = [
    Well { name: "Open", hours_open: 10_000, test: tested },
    Well { name: "Closed", hours_open: 0, test: tested },
  ]
  expect verdict(period) == "accepted"

  period.fields[0].wells[1].hours_open = 0.000001
  expect verdict(period).contains("read 70 kg, less than a tenth of the 701 kg")
}
