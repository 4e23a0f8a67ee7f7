import ./audit { audit }
import ./composition { Composition }
import ./least_squares { expect_best_fit }
import ./lookups { entry, held_of, route, supplies }
import ./noisy_periods { mixed_period, noisy_period, one_vague_period, with_traces }
import ./period { FieldMeter, Fuel, Junction, Meter, Product, Reading, WellTest }
import ./problem { Problem }
import ./random_periods { add_wild_stock, random_period, shut_in, trim_products }
import ./random_periods { well_metered_period, wild_period }
import ./readings { after_fuel, analyzed_readings, field_shortfall, junction_shortfall }
import ./readings { meter_reading, meter_shows, most_allowed, read_in_all, shown_in_products }
import ./samples { by_mass, closed_well, day, holding, liquids, open_well, pure, simple_field }
import ./samples { simple_period, two_fields, with_stock }

test "two fields, worked by hand" {
  allocation = allocate(two_fields())
  expect json.encode(allocation.junctions)
    == `{"Shore":{"inflows":{"Booster":{"gas":890},"West":{"gas":960}},"fuel":{},"outflow":{"gas":1850}},`
      + `"Booster":{"inflows":{"East":{"gas":990}},"fuel":{"gas":100},"outflow":{"gas":890}}}`

  east = allocation.fields.get("East") else panic("East is a field")
  expect json.encode(east.total)
    == `{"produced":{"gas":990},"fuel":{"Booster":{"gas":100}},"products":{"sales":{"gas":890}}}`
  expect east.wells.get("E1") == east.total
  expect east.wells.get("E2").map(well => json.encode(well))
    == `{"produced":{},"fuel":{},"products":{"sales":{}}}`
}

test "a metered field's well tests don't move any field's share" {
  var period = day()
  period.fields[0].wells[0].hours_open = 1
  totals = allocate(period).fields.map((_, field) => field.total)
  expect totals == allocate(day()).fields.map((_, field) => field.total)
}

test "a period is checked before it's allocated" {
  var period = day()
  period.fields[0].wells[0].test = none
  expect allocate(period) fails Problem { fault: :untested, .. }
}

test "an owner's share is added up over fields, and traced to each well" {
  owners = allocate(two_fields()).owners
  expect owners.map((name, owner) => "{name} {owner.products.values()}").join(", ")
    == "Ann [1130], Bo [720]"
  ann = owners.get("Ann") else panic("Ann is an owner")
  expect ann.wells
      .map(source => "{source.field} {source.well} {source.products.values()}")
      .join(", ")
    == "East E1 [890], East E2 [0], West W1 [240]"
}

test "owners get only the saleable products" {
  for _, owner in allocate(day()).owners {
    expect owner.products.keys() == ["sales gas", "liquids"]
  }
}

test "the samples pass an audit, and are the best fit" {
  period = each(day(), two_fields())
  audit(period, allocate(period))
  expect_best_fit(period, allocate(period))
}

fn position_of(period: Period, component: Str) -> Int {
  period.components.find_where(known => known.name == component) else panic("it's known")
}

// What the products show of a component, with room for rounding and for making up a trace.
fn most_landed(period: Period, component: Str) -> F64 {
  shown_in_products(period, position_of(period, component)).sum(kg => (kg * 1.002).ceil())
}

// Returns whether the period was allocated. A refusal has to be one that the readings bear out.
fn audit_or_explain(period: Period, opening: [Holding]? = none) -> Bool {
  allocation = allocate(period, opening) catch refusal {
    upstream = period.fields.filter(field => {
      route(period, field).any(name => refusal.place.ends_with("\"{name}\""))
    })

    match refusal.fault {
      :unsupplied(component, _) => {
        expect not upstream.any(field => supplies(field, component))
        expect analyzed_readings(period).any(reading => {
          refusal.place.ends_with("\"{reading.site}\"") and reading.may_exceed_trace(period)
        })
      }
      :short_stock(component, _, opening_kg) => {
        expect not upstream.any(field => supplies(field, component))
        expect opening_kg == held_of(opening else [], component)
        expect F64(opening_kg) < most_landed(period, component)
      }
      :over_allowance(component, kg, read_kg, opening_kg) => {
        expect opening_kg == held_of(opening else [], component)
        expect read_kg == read_in_all(period, position_of(period, component))
        expect kg > most_allowed(period, opening_kg, read_kg)
        expect F64(kg) <= most_landed(period, component)
      }
      :no_gas_to_burn => expect not upstream.any(field => {
        period.components.any(component => supplies(field, component.name))
      })
      :failed_field_meter(_, _) => expect period.fields.any(field => {
        refusal.place == "field \"{field.name}\"" and field_shortfall(field) > 0
      })
      :failed_junction_meter(_, _) => expect period.junctions.any(junction => {
        refusal.place == "junction \"{junction.name}\"" and junction_shortfall(period, junction) > 0
      })
      else => panic("{refusal.message()}")
    }

    return false
  }

  audit(period, allocation, opening else [])
  expect_best_fit(period, allocation)
  true
}

test "any readings at all either pass an audit or are refused for a true reason" (seed: u64) {
  _ = audit_or_explain(wild_period(seed))
}

test "so do those with no failed meter" (seed: u64) {
  _ = audit_or_explain(well_metered_period(seed))
}

test "and those whose products are also within the allowance" (seed: u64) {
  _ = audit_or_explain(random_period(seed))
}

test "most of those periods are allocated" {
  var allocated = 0
  for seed in 0..1000 {
    if audit_or_explain(random_period(u64(seed))) { allocated += 1 }
  }

  expect allocated > 600
}

test "any stock at all either passes an audit or is refused for a true reason" (
  seed: u64,
  stock_seed: u64,
) {
  var period = well_metered_period(seed)
  opening = add_wild_stock(edit period, stock_seed)
  _ = audit_or_explain(period, opening)
  _ = audit_or_explain(trim_products(period, opening), opening)
}

test "about half of those periods with stock are allocated" {
  var allocated = 0
  for seed in 0..600 {
    var period = well_metered_period(u64(seed))
    opening = add_wild_stock(edit period, u64(seed + 1000))
    if audit_or_explain(trim_products(period, opening), opening) { allocated += 1 }
  }

  expect allocated > 270
}

// The line holds up to a few days' flow. Each day has the same readings, except that some of the
// fields that flow straight to shore are shut in.
test "over a run of periods, each well's production is all burned, sold or still in the line" (
  seed: u64,
  days: [(u8, u8); 4],
) {
  usual = mixed_period(seed)
  var opening = List<Holding>(), unaccounted = Map<(Text, Text, Text), Int>()
  for (closures, fullness) in days {
    var period = with_stock(usual, Int(fullness) * 40_000, 2)
    if not opening.is_empty() {
      for f, edit field in period.fields {
        if field.flows_to == "Shore" and (closures >> f) & 1 == 1 { shut_in(edit field) }
      }
    }

    if not audit_or_explain(period, opening) { continue }
    allocation = allocate(period, opening)
    for field, share in allocation.fields {
      for well, own in share.wells {
        for name, kg in own.produced { unaccounted.get_or_insert((field, well, name), 0) += kg }
        for masses in own.fuel.values() + own.products.values() {
          for name, kg in masses { unaccounted.get_or_insert((field, well, name), 0) -= kg }
        }
      }
    }

    opening = allocation.closing_stock else panic("the period has stock")
  }

  unaccounted.retain((_, kg) => kg != 0)
  expect unaccounted
    == Map.of(opening, held => ((held.field, held.well, held.component), Int(held.kg)))
}

test "an empty line that stays empty changes nobody's share" (seed: u64) {
  period = mixed_period(seed)
  expect allocate(with_stock(period, 0), []).owners == allocate(period).owners
}

// Without these, the comparison with the best fit would never meet a share that stops at zero.
test "many of those periods have a field that supplied a component and got none of it" {
  var stopped = 0
  for seed in 0..200 {
    period = random_period(u64(seed))
    allocation = allocate(period) catch _ { continue }
    got_none = period.fields.any(field => {
      got = entry(allocation.fields, field.name).total.produced
      next = entry(allocation.junctions, field.flows_to)
      next.outflow.any((component, _) => supplies(field, component) and not got.has(component))
    })

    if got_none { stopped += 1 }
  }

  expect stopped > 50
}

// Without these, it would never meet a meter that's believed in one component and not in another.
test "many have a junction's meter that shows too little of just some components" {
  var partly = 0
  for seed in 0..400 {
    period = random_period(u64(seed))
    allocation = allocate(period) catch _ { continue }
    is_partly_believed = period.junctions.any(junction => {
      upstream = after_fuel(period, allocation, junction)
      believed = meter_reading(period, junction, upstream).count(part => part.is_seen())
      0 < believed < meter_shows(period, junction, upstream).count(part => part.is_seen())
    })

    if is_partly_believed { partly += 1 }
  }

  expect partly > 30
}

// Makes everything methane, and gives the junctions' meters and fuel the analysis.
fn all_methane(take period: Period, analysis: Composition?) -> Period {
  for edit product in period.terminal.products { product.composition = pure("methane") }
  for edit junction in period.junctions {
    if edit junction.meter is some(meter) { meter.composition = analysis }
    if edit junction.fuel is some(fuel) { fuel.composition = analysis }
  }

  for edit field in period.fields {
    for edit meter in field.meters { meter.composition = pure("methane") }
    for edit well in field.wells {
      if edit well.test is some(tested) { tested.composition = pure("methane") }
    }
  }

  period
}

fn allocated_or_none(period: Period) -> Allocation? {
  allocate(period) catch _ { none }
}

test "where there's only one gas, leaving out its analysis changes nothing" (seed: u64) {
  period = random_period(seed)
  expect allocated_or_none(all_methane(period, none))
    == allocated_or_none(all_methane(period, pure("methane")))
}

test "the faintest trace in a field's meter is traced to a well whose analysis missed it" {
  var period = day()
  period.components[4].molar_mass = 1
  period.components[0].molar_mass = 100_000
  faint: Map<Text, Percent> = Map.of_pairs([("methane", 100), ("CO2", 0.000001)])
  edit cedar = period.fields[2]
  cedar.meters = [FieldMeter { kg: 1, uncertainty_percent: 1, composition: :mole_percent(faint) }]
  cedar.wells[0].hours_open = 0
  cedar.wells[1].hours_open = 0.000001
  cedar.wells[1].test = WellTest {
    kg_per_hour: 0.000001,
    uncertainty_percent: 0.000001,
    composition: pure("methane"),
  }

  // Any more would be over the allowance.
  period.terminal.products[2].kg = 7000
  allocation = allocate(period)
  audit(period, allocation)
  expect entry(entry(allocation.fields, "Cedar").wells, "C2").produced.get("CO2") == 7000
}

test "working backward finds the best fit to all the meters at once" (seed: u64) {
  period = noisy_period(seed)
  expect_best_fit(period, allocate(period))
}

test "it finds it for different mixtures, fields with no meter, and several wells" (seed: u64) {
  period = mixed_period(seed)
  allocation = allocate(period)
  audit(period, allocation)
  expect_best_fit(period, allocation)
}

test "traces that no field supplied change nobody's share" (seed: u64, trace_seed: u64) {
  period = mixed_period(seed)
  traced = with_traces(period, trace_seed)
  audit(traced, allocate(traced))
  expect allocate(traced).fields == allocate(period).fields
}

// A shut-in field holds from none of the H2S that the products show to all of it, in two wells. The
// products show either a trace or some percent, which then has to be nearly all in stock.
test "however short a stock is, it lands, and only the shortfall has to be a trace" (
  seed: u64,
  trace_seed: u64,
  is_sour: Bool,
  shortness: u8,
) {
  var period = with_stock(with_traces(mixed_period(seed), trace_seed), 0)
  if is_sour {
    period.terminal.products.push(Product {
      name: "acid gas",
      kg: 500_000,
      composition: by_mass([("methane", 90), ("H2S", 10)]),
    })
  }

  // A stock that just covers the products would be overdrawn by making up another trace.
  if shortness == 0 {
    for edit product in period.terminal.products {
      match edit product.composition {
        :mass_percent(parts) | :mole_percent(parts) => parts["helium"] = 0
      }
    }
  }

  shown = period.terminal.products.sum(product => {
    product.composition.split(product.kg, period.components)[0]
  })

  held = shown - if is_sour { Int(shortness) } else { (shown * Int(shortness)).ceil_div(255) }
  var old_field = simple_field("Old", "Shore", 0, 1, pure("H2S"))
  old_field.wells.push(closed_well("O2"))
  period.fields.push(old_field)
  opening = [
    holding("Old", held / 3, "H2S"),
    Holding { ..holding("Old", held - held / 3, "H2S"), well: "O2" },
  ]
  allocation = allocate(period, opening)
  audit(period, allocation, opening)
  expect allocation.left_out
      .filter(line => line.product is not none and line.component == "H2S")
      .sum(line => line.kg)
    == shown - held
}

fn produced(period: Period) -> List<Kg> {
  allocate(period).fields.map((_, field) => total_kg(field.total.produced))
}

// Once Vague has nothing, the other 500 kg fall on Sure and Fair as 1 to 4, wherever the pipes
// meet.
test "a sure field doesn't take the loss that its vague neighbor had no gas to cover" {
  var period = two_fields()
  period.junctions = [Junction { name: "Tee", flows_to: "Shore" }]
  period.terminal.products[0].kg = 1500
  joins_at = each("Tee", "Shore")
  period.fields = [
    simple_field("Sure", joins_at, 1000, 1),
    simple_field("Vague", joins_at, 100, 100),
    simple_field("Fair", "Shore", 1000, 2),
  ]
  expect produced(period) == [900, 0, 600]
}

test "a sure well doesn't take the loss that a vague one in its field had no gas to cover" {
  var period = two_fields()
  period.junctions = []
  period.terminal.products[0].kg = 1500
  wells = [open_well("Sure", 1000, 1, pure("gas")), open_well("Vague", 100, 100, pure("gas"))]
  period.fields = [Field { ..period.fields[1], wells }, simple_field("Fair", "Shore", 1000, 2)]
  expect produced(period) == [900, 600]
}

test "nor does a sure meter that's beside a vague one" {
  var period = two_fields()
  period.junctions = []
  period.terminal.products[0].kg = 1500
  period.fields = [simple_field("Both", "Shore", 1000, 1), simple_field("Fair", "Shore", 1000, 2)]
  vague = FieldMeter { kg: 100, uncertainty_percent: 100, composition: pure("gas") }
  period.fields[0].meters.push(vague)
  expect produced(period) == [900, 600]
}

// Raising Sure by 100 kg to cover the fuel is already more than its part of the surplus.
test "a field that was raised to cover its fuel isn't raised again for a small surplus" {
  var period = two_fields()
  period.junctions[0].fuel = Fuel { kg: 200 }
  period.terminal.products[0].kg = 1050
  period.fields = [simple_field("Sure", "Booster", 100, 10), simple_field("Fair", "Shore", 1000, 2)]
  expect produced(period) == [200, 1050]
}

// Low reads far too little, and the meter after its compressor says that 1000 kg came through.
fn understated(fuel_kg: Reading) -> Period {
  var period = two_fields()
  period.junctions[0].fuel = Fuel { kg: fuel_kg }
  period.junctions[0].meter = Meter { kg: 1000, uncertainty_percent: 0.01 }
  period.terminal.products[0].kg = 2000
  period.fields = [simple_field("Low", "Booster", 100, 50), simple_field("High", "Shore", 1500, 20)]
  period
}

test "a junction's meter counts even if the fuel used up all that the fields behind it read" {
  fuel_kg = each(99, 100, 101)
  expect produced(understated(fuel_kg)) == [1000 + fuel_kg, 1000]
}

// The fuel is 90 kg and 10 kg of the two, which leaves 0.4 kg of just the first.
test "that meter doesn't take its mixture from what's left by rounding the fuel" {
  var period = understated(100)
  period.components.push(Component { name: "oil" })
  wet: Composition = :mass_percent(Map.of_pairs([("gas", 90.4), ("oil", 9.6)]))
  period.terminal.products[0].composition = wet
  for edit field in period.fields { field.meters[0].composition = wet }
  expect entry(allocate(period).junctions, "Booster").outflow.values() == [904, 96]
}

test "a second compressor is charged even if the first used up all that was read" {
  var period = understated(100)
  period.junctions[0].flows_to = "Second"
  period.junctions.push(Junction { name: "Second", flows_to: "Shore", fuel: Fuel { kg: 50 } })
  expect produced(period) == [1100, 1050]
}

// North's 10% meter is 100 kg out. Hub's has no analysis, and is right.
test "a junction's meter with no analysis doesn't put a vague field's error on sure ones" {
  (oil_kg, expected) = each((1100, [1001, 1100, 999]), (900, [999, 900, 1001]))
  meter = Meter { kg: 1000 + oil_kg, uncertainty_percent: 0.1 }
  fields = [
    simple_field("East", "Hub", 1000),
    simple_field("North", "Hub", 1000, 10, pure("oil")),
    simple_field("West", "Shore", 1000),
  ]
  var period = simple_period(2000, fields, [Junction { name: "Hub", flows_to: "Shore", meter }])
  period.terminal.products.push(liquids(oil_kg))
  expect produced(period) == expected
  expect not allocate(period).adjustments.any(line => line.suspect)
}

test "whatever the mixtures, one vague field's error leaves the sure ones in their range" (
  seed: u64,
) {
  period = one_vague_period(seed)
  for f, kg in produced(period) {
    meter = period.fields[f].meters[0]
    expect F64((kg - meter.kg).abs()) <= F64(meter.kg) * F64(meter.uncertainty_percent) / 100.0
  }
}

test "fields come in the period's order" {
  expect allocate(day()).fields.keys() == ["Alder", "Birch", "Cedar"]
}

// Each of these meters finds nearly all the gas missing, and puts that on the vague CO2.
test "a long run of meters that read far too low doesn't make a trace infinitely certain" {
  var period = day()
  meter = Meter { kg: 1, uncertainty_percent: 100 }
  for j in 0..60 {
    flows_to = if j == 0 { "Tee" } else { "J{j - 1}" }
    period.junctions.push(Junction { name: "J{j}", flows_to, meter })
  }

  // With this much fuel behind them, the meters don't count as failed.
  last = period.junctions.size - 1
  period.junctions[last].fuel = Fuel { kg: 100_100, composition: pure("methane") }
  period.fields[2].flows_to = "J59"
  period.fields[2].meters = [
    FieldMeter { kg: 1_000_000, uncertainty_percent: 0.000001, composition: pure("methane") },
    FieldMeter { kg: 1000, uncertainty_percent: 100, composition: pure("CO2") },
  ]
  period.terminal.products[2].kg = 10_000
  audit(period, allocate(period))
}
