// Random periods, checked by the audit and against the least-squares model.
import ./allocation { allocate }
import ./audit { audit }
import ./least_squares { expect_best_fit }
import ./lookups { entry, held_of, route, supplies }
import ./noisy_periods { mixed_period, noisy_period }
import ./period { Period }
import ./random_periods { add_wild_stock, random_period, shut_in, trim_products }
import ./random_periods { well_metered_period, wild_period }
import ./readings { after_fuel, analyzed_readings, field_shortfall, junction_shortfall }
import ./readings { meter_reading, meter_shows, most_allowed, read_in_all, shown_in_products }
import ./samples { with_stock }
import ./stock { Holding }

fn position_of(period: Period, component: Str) -> Int {
  period.components.find_where(known => known.name == component) else panic("it's known")
}

// What the products show of a component, with room for rounding and for making up a trace.
fn most_landed(period: Period, component: Str) -> F64 {
  shown_in_products(period, position_of(period, component)).sum(kg => (kg * 1.002).ceil())
}

// Returns whether the period was allocated. A refusal has to be one that the readings bear out.
fn audit_or_explain(period: Period, opening: [Holding]? = none) -> Bool {
  allocation = allocate(period, opening) catch refusal {
    upstream = period.fields.filter(field => {
      route(period, field).any(name => refusal.place.ends_with("\"{name}\""))
    })

    match refusal.fault {
      :unsupplied(component, _) => {
        expect not upstream.any(field => supplies(field, component))
        expect analyzed_readings(period).any(reading => {
          refusal.place.ends_with("\"{reading.site}\"") and reading.may_exceed_trace(period)
        })
      }
      :short_stock(component, _, opening_kg) => {
        expect not upstream.any(field => supplies(field, component))
        expect opening_kg == held_of(opening else [], component)
        expect F64(opening_kg) < most_landed(period, component)
      }
      :over_allowance(component, kg, read_kg, opening_kg) => {
        expect opening_kg == held_of(opening else [], component)
        expect read_kg == read_in_all(period, position_of(period, component))
        expect kg > most_allowed(period, opening_kg, read_kg)
        expect F64(kg) <= most_landed(period, component)
      }
      :no_gas_to_burn => expect not upstream.any(field => {
        period.components.any(component => supplies(field, component.name))
      })
      :failed_field_meter(_, _) => expect period.fields.any(field => {
        refusal.place == "field \"{field.name}\"" and field_shortfall(field) > 0
      })
      :failed_junction_meter(_, _) => expect period.junctions.any(junction => {
        refusal.place == "junction \"{junction.name}\"" and junction_shortfall(period, junction) > 0
      })
      else => panic("{refusal.message()}")
    }

    return false
  }

  audit(period, allocation, opening else [])
  expect_best_fit(period, allocation)
  true
}

test "any readings at all either pass an audit or are refused for a true reason" (seed: u64) {
  _ = audit_or_explain(wild_period(seed))
}

test "periods with no failed meter pass an audit or are refused for a true reason" (seed: u64) {
  _ = audit_or_explain(well_metered_period(seed))
}

test "periods within the allowance pass an audit or are refused for a true reason" (seed: u64) {
  _ = audit_or_explain(random_period(seed))
}

test "most random periods within the allowance are allocated" {
  var allocated = 0
  for seed in 0..1000 {
    if audit_or_explain(random_period(u64(seed))) { allocated += 1 }
  }

  expect allocated > 600
}

test "any stock at all either passes an audit or is refused for a true reason" (
  seed: u64,
  stock_seed: u64,
) {
  var period = well_metered_period(seed)
  opening = add_wild_stock(edit period, stock_seed)
  _ = audit_or_explain(period, opening)
  _ = audit_or_explain(trim_products(period, opening), opening)
}

test "about half of the random periods with stock are allocated" {
  var allocated = 0
  for seed in 0..600 {
    var period = well_metered_period(u64(seed))
    opening = add_wild_stock(edit period, u64(seed + 1000))
    if audit_or_explain(trim_products(period, opening), opening) { allocated += 1 }
  }

  expect allocated > 270
}

// The line holds up to a few days' flow. Each day has the same readings, except that some of the
// fields that flow straight to shore are shut in.
test "over a run of periods, each well's production is all burned, sold or still in the line" (
  seed: u64,
  days: [(u8, u8); 4],
) {
  usual = mixed_period(seed)
  var opening = List<Holding>(), unaccounted = Map<(Text, Text, Text), Int>()
  for (closures, fullness) in days {
    var period = with_stock(usual, Int(fullness) * 40_000, 2)
    if not opening.is_empty() {
      for f, edit field in period.fields {
        if field.flows_to == "Shore" and (closures >> f) & 1 == 1 { shut_in(edit field) }
      }
    }

    if not audit_or_explain(period, opening) { continue }
    allocation = allocate(period, opening)
    for field, share in allocation.fields {
      for well, own in share.wells {
        for name, kg in own.produced { unaccounted.get_or_insert((field, well, name), 0) += kg }
        for masses in own.fuel.values() + own.products.values() {
          for name, kg in masses { unaccounted.get_or_insert((field, well, name), 0) -= kg }
        }
      }
    }

    opening = allocation.closing_stock else panic("the period has stock")
  }

  unaccounted.retain((_, kg) => kg != 0)
  expect unaccounted
    == Map.of(opening, held => ((held.field, held.well, held.component), Int(held.kg)))
}

// Without these, the comparison with the best fit would never meet a share that stops at zero.
test "many random periods have a field that supplied a component and got none of it" {
  var stopped = 0
  for seed in 0..200 {
    period = random_period(u64(seed))
    allocation = allocate(period) catch _ { continue }
    got_none = period.fields.any(field => {
      got = entry(allocation.fields, field.name).total.produced
      next = entry(allocation.junctions, field.flows_to)
      next.outflow.any((component, _) => supplies(field, component) and not got.has(component))
    })

    if got_none { stopped += 1 }
  }

  expect stopped > 50
}

// Without these, the best fit would never meet a meter that's only believed in some components.
test "many random periods have a junction's meter that shows too little of just some components" {
  var partly = 0
  for seed in 0..400 {
    period = random_period(u64(seed))
    allocation = allocate(period) catch _ { continue }
    is_partly_believed = period.junctions.any(junction => {
      upstream = after_fuel(period, allocation, junction)
      believed = meter_reading(period, junction, upstream).count(part => part.is_seen())
      0 < believed < meter_shows(period, junction, upstream).count(part => part.is_seen())
    })

    if is_partly_believed { partly += 1 }
  }

  expect partly > 30
}

test "working backward finds the best fit to all the meters at once" (seed: u64) {
  period = noisy_period(seed)
  expect_best_fit(period, allocate(period))
}

test "the best fit is found for different mixtures, fields with no meter, and several wells" (
  seed: u64,
) {
  period = mixed_period(seed)
  allocation = allocate(period)
  audit(period, allocation)
  expect_best_fit(period, allocation)
}
