import ./audit { audit }
import ./least_squares { expect_best_fit }
import ./problem { Problem }
import ./samples { day, two_fields }

test "two fields, worked by hand" {
  allocation = allocate(two_fields())
  expect json.encode(allocation.junctions)
    == `{"Shore":{"inflows":{"Booster":{"gas":890},"West":{"gas":960}},"fuel":{},"outflow":{"gas":1850}},`
      + `"Booster":{"inflows":{"East":{"gas":990}},"fuel":{"gas":100},"outflow":{"gas":890}}}`

  east = allocation.fields.get("East") else panic("East is a field")
  expect json.encode(east.total)
    == `{"produced":{"gas":990},"fuel":{"Booster":{"gas":100}},"products":{"sales":{"gas":890}}}`
  expect east.wells.get("E1") == east.total
  expect east.wells.get("E2").map(well => json.encode(well))
    == `{"produced":{},"fuel":{},"products":{"sales":{}}}`
}

test "a period is checked before it's allocated" {
  var period = day()
  period.fields[0].wells[0].test = none
  expect allocate(period) fails Problem { fault: :untested, .. }
}

test "the samples pass an audit, and are the best fit" {
  period = each(day(), two_fields())
  audit(period, allocate(period))
  expect_best_fit(period, allocate(period))
}

test "fields come in the period's order" {
  expect allocate(day()).fields.keys() == ["Alder", "Birch", "Cedar"]
}
