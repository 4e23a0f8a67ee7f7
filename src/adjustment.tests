import ./allocation { allocate }
import ./period { Meter }
import ./samples { by_mass, day, liquids, simple_field, simple_period, two_fields }

fn lines(period: Period) -> List<Text> {
  allocate(period).adjustments.map(a => {
    name = "{a.kind.title} {a.site}/{a.well else ""}"
    "{name} {a.measured_kg}±{a.uncertainty_kg} {a.change_kg()} {a.is_suspect()}"
  })
}

test "each measurement is shown with how far it moved, and is suspect only past its uncertainty" {
  expect lines(two_fields()) == [
    "field meters East/ 1000±10 -10 false",
    "well test East/E1 900±81 90 true",
    "well test West/W1 1000±20 -40 true",
  ]
}

test "a dead junction meter is shown as suspect" {
  var period = two_fields()
  period.junctions[0].meter = Meter { kg: 0, uncertainty_percent: 1 }
  expect lines(period)[0] == "junction meter Booster/ 0±0 890 true"
}

test "a field's meters are shown together" {
  expect lines(day())[1].starts_with("field meters Alder/ 3900000±35057 ")
}

test "meters that got the total right and the mixture wrong are suspect" {
  east = simple_field("East", "Shore", 2000, 1, by_mass([("gas", 50), ("oil", 50)]))
  var period = simple_period(1500, [east])
  period.terminal.products.push(liquids(500))
  expect lines(period)
    == ["field meters East/ 2000±20 0 true", "well test East/E1 2000±400 0 false"]
}
