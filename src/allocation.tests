import ./audit { audit }
import ./least_squares { expect_best_fit }
import ./period { Product }
import ./problem { Problem }
import ./samples { day, pure, simple_field, simple_period, two_fields }

test "two fields, worked by hand" {
  allocation = allocate(two_fields())
  expect json.encode(allocation.junctions)
    == `{"Shore":{"inflows":{"Booster":{"gas":890},"West":{"gas":960}},"fuel":{},"outflow":{"gas":1850}},`
      + `"Booster":{"inflows":{"East":{"gas":990}},"fuel":{"gas":100},"outflow":{"gas":890}}}`

  east = allocation.fields.get("East") else panic("East is a field")
  expect json.encode(east.total)
    == `{"produced":{"gas":990},"fuel":{"Booster":{"gas":100}},"products":{"sales":{"gas":890}}}`
  expect east.wells.get("E1") == east.total
  expect east.wells.get("E2").map(well => json.encode(well))
    == `{"produced":{},"fuel":{},"products":{"sales":{}}}`
}

test "a period is checked before it's allocated" {
  var period = day()
  period.fields[0].wells[0].test = none
  expect allocate(period) fails Problem { fault: :untested, .. }
}

test "the samples pass an audit, and are the best fit" {
  period = each(day(), two_fields())
  audit(period, allocate(period))
  expect_best_fit(period, allocate(period))
}

test "fields come in the period's order" {
  expect allocate(day()).fields.keys() == ["Alder", "Birch", "Cedar"]
}

test "analyses by moles are scaled to 100%, and turned into kilograms" {
  fields = [("A", Percent(49)), ("B", Percent(50))].map(((name, percent)) => {
    moles = Map.of_pairs([(Text("methane"), percent), (Text("propane"), percent)])
    simple_field(name, "Shore", 3000, 1, :mole_percent(moles))
  })

  var period = simple_period(0, fields)
  period.components = [
    Component { name: "methane", molar_mass: 16 },
    Component { name: "propane", molar_mass: 44 },
  ]
  period.terminal.products = [
    Product { name: "sales", kg: 1600, composition: pure("methane") },
    Product { name: "liquids", kg: 4400, composition: pure("propane") },
  ]
  allocation = allocate(period)
  audit(period, allocation)
  expect allocation.fields.map((_, field) => field.total.produced.values())
    == [[800, 2200], [800, 2200]]
  expect allocation.owners.map((_, owner) => owner.products.values()) == [[800, 2200], [800, 2200]]
}
