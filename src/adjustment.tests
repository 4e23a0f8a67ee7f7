import ./allocation { allocate }
import ./period { Meter }
import ./samples { day, two_fields }

fn lines(period: Period) -> List<Text> {
  allocate(period).adjustments.map(a => {
    name = "{a.kind.title} {a.site}/{a.well else ""}"
    "{name} {a.measured_kg}±{a.uncertainty_kg} {a.change_kg()} {a.is_suspect()}"
  })
}

test "each measurement is shown with how far it moved, and is suspect only past its uncertainty" {
  expect lines(two_fields()) == [
    "field meters East/ 1000±10 -10 false",
    "well test East/E1 900±81 90 true",
    "well test West/W1 1000±20 -40 true",
  ]
}

test "a dead junction meter is shown as suspect" {
  var period = two_fields()
  period.junctions[0].meter = Meter { kg: 0, uncertainty_percent: 1 }
  expect lines(period)[0] == "junction meter Booster/ 0±0 890 true"
}

test "a field's meters are shown together" {
  expect lines(day())[1].starts_with("field meters Alder/ 3900000±35057 ")
}
