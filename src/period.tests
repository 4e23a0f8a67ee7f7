import ./samples { day, day_json, pure }

// What `check` says about the sample day after a change.
fn refusal(change: fn(edit Period)) -> Text {
  var period = day()
  change(edit period)
  period.check() catch problem { return problem.message() }
  "accepted"
}

test "the sample day is sound" {
  expect refusal(_ => {}) == "accepted"
}

test "a well flows only if it was open and its test found something" {
  var well = copy day().fields[0].wells[0]
  expect well.flowing_test() is not none
  expect Well { ..well, hours_open: 0 }.flowing_test() is none
  well.test = WellTest { kg_per_hour: 0, uncertainty_percent: 5 }
  expect well.flowing_test() is none
}

test "names can't be repeated" {
  expect refusal(p => p.components[1].name = "methane")
    == `components: the name "methane" is used twice`
  expect refusal(p => p.terminal.products[1].name = "vent")
    == `terminal "Shore": the name "vent" is used twice`
  expect refusal(p => p.fields[0].wells[1].name = "A1")
    == `field "Alder": the name "A1" is used twice`
}

test "every composition is checked" {
  unknown = `"argon" isn't in the list of components`
  expect refusal(p => p.terminal.products[2].composition = pure("argon"))
    == "product \"vent\": {unknown}"
  expect refusal(p => p.junctions[0].fuel = Fuel { kg: 1, composition: pure("argon") })
    == "junction \"Tee\", fuel: {unknown}"
  meter = Meter { kg: 1, uncertainty_percent: 1, composition: pure("argon") }
  expect refusal(p => p.junctions[0].meter = meter) == "junction \"Tee\", meter: {unknown}"
  expect refusal(p => p.terminal.stock = meter) == "terminal \"Shore\", stock: {unknown}"
  expect refusal(p => p.fields[0].meters[1].composition = pure("argon"))
    == "field \"Alder\", meter: {unknown}"
  tested = WellTest { kg_per_hour: 1, uncertainty_percent: 1, composition: pure("argon") }
  expect refusal(p => p.fields[0].wells[2].test = tested)
    == "field \"Alder\", well \"A3\": {unknown}"
}

test "owners hold exactly the whole field" {
  expect refusal(p => p.fields[0].owners["Boreal"] = 59.999999)
    == `field "Alder": the owners' shares add up to 99.999999%, and not to 100%`
  expect refusal(p => p.fields[0].owners.clear())
    == `field "Alder": the owners' shares add up to 0%, and not to 100%`
  expect refusal(p => p.fields[0].owners[" "] = 0) == `field "Alder": an owner has no name`
}

test "only an open well needs a test" {
  expect refusal(p => p.fields[0].wells[2].test = none) == "accepted"
  expect refusal(p => p.fields[0].wells[1].test = none)
    == `field "Alder", well "A2": the well was open, but has no test`
}

test "with no meter, a test needs its own composition" {
  expect refusal(p => p.fields[2].meters = [])
    == `field "Cedar", well "C1": the field has no meter, so the test needs a composition`
}

test "a metered flow has to come from some well" {
  expect refusal(p => {
    for edit well in p.fields[2].wells { well.hours_open = 0 }
  }) == `field "Cedar": its meters show a flow, but every well was closed or tested dry`

  expect refusal(p => {
    p.fields[2].meters[0].kg = 0
    p.fields[2].wells = []
  }) == "accepted"
}

test "the products and fuel together, and a field's meters together, are limited" {
  expect refusal(p => p.junctions[0].fuel = Fuel { kg: max_kg })
    == `terminal "Shore": the masses add up to more than a billion tonnes`
  expect refusal(p => p.fields[0].meters[0].kg = max_kg)
    == `field "Alder": the masses add up to more than a billion tonnes`
}

test "a number that's out of range isn't read" {
  (good, bad) = each(
    (`"kg": 90000`, `"kg": -1`),
    (`"kg": 90000`, `"kg": 0.5`),
    (`"kg": 90000`, `"kg": 1000000000001`),
    (`"uncertainty_percent": 1.5`, `"uncertainty_percent": 0`),
    (`"hours_open": 18`, `"hours_open": -18`),
    (`"Corvus": 100`, `"Corvus": 101`),
  )
  expect json.decode_strict<Period>(day_json.replace(good, bad)) fails json.Error { .. }
}
