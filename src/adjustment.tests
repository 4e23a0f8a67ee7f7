import ./allocation { allocate }
import ./period { Junction, Meter }
import ./samples { by_mass, day, holding, liquids, simple_field, simple_period, two_fields }

fn lines(period: Period) -> List<Text> {
  allocate(period).adjustments.map(a => {
    name = "{a.kind.title} {a.site}/{a.well else ""}"
    "{name} {a.measured_kg}±{a.uncertainty_kg} {a.change_kg()} {a.suspect}"
  })
}

test "each measurement is shown with how far it moved, and is suspect only past its uncertainty" {
  expect lines(two_fields()) == [
    "field meters East/ 1000±10 -10 false",
    "well test East/E1 900±81 90 true",
    "well test West/W1 1000±20 -40 true",
  ]
}

test "a dead junction meter is shown as suspect" {
  var period = two_fields()
  period.junctions[0].meter = Meter { kg: 0, uncertainty_percent: 1 }
  expect lines(period)[0] == "junction meter Booster/ 0±0 890 true"
}

test "a field's meters are shown together" {
  expect lines(day())[1].starts_with("field meters Alder/ 3900000±35057 ")
}

test "meters that got the total right and the mixture wrong are suspect" {
  east =
    simple_field("East", "Shore", 2000, 1, by_mass([("gas", 50), ("oil", 50)]), test_percent: 20)
  var period = simple_period(1500, [east])
  period.terminal.products.push(liquids(500))
  expect lines(period)
    == ["field meters East/ 2000±20 0 true", "well test East/E1 2000±400 0 false"]
}

// The meters read 1000.6 kg of gas and 999.4 kg of oil, and the row's uncertainty is 20 kg.
test "a rounded component is suspect only if it moved by more than the whole row's uncertainty" {
  (gas_kg, is_suspect) = each((1021, false), (1022, true), (981, false), (980, true))
  east = simple_field("East", "Shore", 2000, 1, by_mass([("gas", 50.03), ("oil", 49.97)]))
  var period = simple_period(gas_kg, [east])
  period.terminal.products.push(liquids(2000 - gas_kg))
  expect allocate(period).adjustments[0].suspect == is_suspect
}

test "a junction's meter or a well test is judged by component only if it has its own analysis" {
  even = by_mass([("gas", 50), ("oil", 50)])
  composition: Composition? = if each(true, false) { even } else { none }
  meter = Meter { kg: 2000, uncertainty_percent: 1, composition }
  var period = simple_period(
    1500,
    [simple_field("East", "Hub", 2000, 1, even)],
    [Junction { name: "Hub", flows_to: "Shore", meter }],
  )
  period.terminal.products.push(liquids(500))
  if edit period.fields[0].wells[0].test is some(tested) { tested.composition = composition }
  is_analyzed = composition is not none
  expect allocate(period).adjustments.map(line => line.suspect) == [is_analyzed, true, is_analyzed]
}

test "each adjustment's JSON ends with whether it's suspect" {
  shown = allocate(two_fields()).adjustments.map(line => json.encode(line))
  expect shown[0].ends_with(`"allocated_kg":990,"suspect":false}`)
  expect shown[1].ends_with(`"allocated_kg":990,"suspect":true}`)
}

test "the line's stock comes last, and is judged by component only if it has its own analysis" {
  composition: Composition? = if each(true, false) {
    by_mass([("gas", 50), ("oil", 50)])
  } else {
    none
  }

  var period = simple_period(0, [simple_field("East", "Shore", 0)])
  period.terminal.stock = Meter { kg: 2000, uncertainty_percent: 1, composition }
  opening = [holding("East", 1500), holding("East", 500, "oil")]
  expect allocate(period, opening).adjustments.last() == Adjustment {
    kind: :line_stock,
    site: "Shore",
    well: none,
    measured_kg: 2000,
    uncertainty_kg: 20,
    allocated_kg: 2000,
    suspect: composition is not none,
  }
}
