import ./allocation { allocate }
import ./audit { audit }
import ./composition { Percent }
import ./lookups { entry }
import ./samples { day, open_well, pure, show, shut_in_field, simple_field, simple_period, verdict }

test "a field's meters add up, component by component" {
  period = day()
  expect show(field_stream(period.fields[0], period.components))
    == "2800000±28000 350000±3500 250000±2110 500000±2280 none"
}

test "a field with no meter is measured by its open wells" {
  var period = day()
  expect show(field_stream(period.fields[1], period.components))
    == "756000±60480 108000±8640 86400±6912 129600±10368 none"
  period.fields[1].wells[0].hours_open = 0
  expect show(field_stream(period.fields[1], period.components)) == "none none none none none"
}

test "a meter that reads nothing shows no supply, whatever the wells say" {
  var period = day()
  period.fields[2].meters[0].kg = 0
  expect show(field_stream(period.fields[2], period.components)) == "none none none none none"
}

test "a well with no analysis has the field's mixture, and a closed well has nothing" {
  period = day()
  estimates = well_estimates(period.fields[0], period.components)
  expect show(estimates[0]) == "1895385±94769 969231±96923 none"
  expect show(estimates[4]) == "none none none"
}

test "a well's own analysis is used, unless no well would account for a component" {
  var period = day()
  edit cedar = period.fields[2]
  cedar.wells[0].test = WellTest {
    kg_per_hour: 1000,
    uncertainty_percent: 1,
    composition: pure("methane"),
  }

  expect show(well_estimates(cedar, day().components)[4]) == "none 40320±2016"

  cedar.wells[1].test = WellTest {
    kg_per_hour: 500,
    uncertainty_percent: 10,
    composition: pure("ethane"),
  }

  estimates = well_estimates(cedar, day().components)
  expect show(estimates[0]) == "24000±240 none"
  expect show(estimates[4]) == "960±10 480±48"
}

test "a field with no meter supplies nothing if its open well was tested dry" {
  field = Field { ..shut_in_field("East"), wells: [open_well("E1", 0)] }
  period = simple_period(1000, [field, simple_field("West", "Shore", 1000)])
  expect show(field_stream(field, period.components)) == "none none none"
  expect verdict(period) == "accepted"
}

test "the faintest trace in a field's meter is traced to a well whose analysis missed it" {
  var period = day()
  period.components[4].molar_mass = 1
  period.components[0].molar_mass = 100_000
  faint: Map<Text, Percent> = Map.of_pairs([("methane", 100), ("CO2", 0.000001)])
  edit cedar = period.fields[2]
  cedar.meters = [FieldMeter { kg: 1, uncertainty_percent: 1, composition: :mole_percent(faint) }]
  cedar.wells[0].hours_open = 0
  cedar.wells[1].hours_open = 0.000001
  cedar.wells[1].test = WellTest {
    kg_per_hour: 0.000001,
    uncertainty_percent: 0.000001,
    composition: pure("methane"),
  }

  // Any more would be over the allowance.
  period.terminal.products[2].kg = 7000
  allocation = allocate(period)
  audit(period, allocation)
  expect entry(entry(allocation.fields, "Cedar").wells, "C2").produced.get("CO2") == 7000
}
