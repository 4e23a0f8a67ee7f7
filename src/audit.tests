// Checks an allocation against the rules as an owner's auditor would: by name, from the period and
// the result alone, with none of the library's own arithmetic.
import ./adjustment { Kind }
import ./allocation { Allocation, FieldShare, Masses }
import ./composition { Composition }
import ./lookups { delivered, entry, held, kg, kg_under, landed, left_after_fuel, route, supplies }
import ./period { Field, Period }
import ./readings { Analyzed, analyzed_readings, expected_inflow, most_allowed, read_in_all }
import ./readings { shown_in_products, stated_fractions, supplied_at, tested_flow }
import ./readings { unstated_fuel_fractions }
import ./stock { Holding }
import ./traces { LeftOut }

pub fn audit(period: Period, allocation: Allocation, opening: [Holding] = []) {
  expect allocation.junctions.size == period.junctions.size + 1
  expect allocation.fields.size == period.fields.size
  for component in period.components {
    audit_junctions(period, allocation, component.name)
    for field in period.fields { audit_field(period, allocation, field, component.name) }
    audit_fuel_proportions(period, allocation, component.name)
    audit_product_proportions(period, allocation, component.name)
    for _, field in allocation.fields { audit_well_proportions(field, component.name) }
    audit_landing(period, allocation, component.name)
  }

  audit_stock(period, allocation, opening)
  audit_allowances(period, allocation)
  audit_totals(period, allocation)
  audit_compositions(period, allocation)
  audit_owners(period, allocation)
  audit_adjustments(period, allocation)
}

fn audit_junctions(period: Period, allocation: Allocation, component: Str) {
  shares = allocation.fields.map((_, field) => field.total)
  for name, balance in allocation.junctions {
    inflow = balance.inflows.values().sum(masses => kg(masses, component))
    expect held(balance.opening, component) + inflow
      == kg(balance.outflow, component)
        + kg(balance.fuel, component)
        + held(balance.closing, component)
    here = if name == period.terminal.name { shares[..] } else { [] }
    expect here.sum(share => held(share.opening, component)) == held(balance.opening, component)
    expect here.sum(share => held(share.closing, component)) == held(balance.closing, component)
    expect shares.sum(share => kg_under(share.fuel, name, component)) == kg(balance.fuel, component)

    feeders = period.junctions.filter(junction => junction.flows_to == name)
    fields = period.fields.filter(field => field.flows_to == name)
    expect balance.inflows.size == feeders.size + fields.size
    for feeder in feeders {
      expect entry(balance.inflows, feeder.name) == entry(allocation.junctions, feeder.name).outflow
    }

    for field in fields {
      expect entry(balance.inflows, field.name)
        == entry(allocation.fields, field.name).total.produced
    }
  }
}

fn audit_field(period: Period, allocation: Allocation, field: Field, component: Str) {
  share = entry(allocation.fields, field.name)
  wells = share.wells.values()
  if not supplies(field, component) { expect kg(share.total.produced, component) == 0 }
  for well in field.wells {
    if well.hours_open == 0 { expect entry(share.wells, well.name).produced.is_empty() }
  }

  for each_share in wells + [share.total] {
    used =
      (each_share.fuel.values() + each_share.products.values()).sum(masses => kg(masses, component))
    expect used + held(each_share.closing, component)
      == kg(each_share.produced, component) + held(each_share.opening, component)
    expect left_after_fuel(each_share, component) >= 0
    for compressor, _ in each_share.fuel { expect route(period, field).has(compressor) }
  }

  for name, masses in share.total.fuel {
    expect wells.sum(well => kg_under(well.fuel, name, component)) == kg(masses, component)
  }

  for name, masses in share.total.products {
    expect wells.sum(well => kg_under(well.products, name, component)) == kg(masses, component)
  }

  expect wells.sum(well => kg(well.produced, component)) == kg(share.total.produced, component)
  expect wells.sum(well => held(well.opening, component)) == held(share.total.opening, component)
  expect wells.sum(well => held(well.closing, component)) == held(share.total.closing, component)
}

// Each well opens with its own entries, and the closing list is the wells' closing stock.
fn audit_stock(period: Period, allocation: Allocation, opening: [Holding]) {
  var opened = List<Holding>(), closed = List<Holding>()
  var stocks = allocation.junctions.values().flat_map(balance => [balance.opening, balance.closing])
  for field in period.fields {
    share = entry(allocation.fields, field.name)
    stocks += [share.total.opening, share.total.closing]
    for well in field.wells {
      own = entry(share.wells, well.name)
      stocks += [own.opening, own.closing]
      for component in period.components {
        name = Holding { field: field.name, well: well.name, component: component.name, kg: 0 }
        (before, after) = (held(own.opening, component.name), held(own.closing, component.name))
        if before > 0 { opened.push(Holding { ..name, kg: before }) }
        if after > 0 { closed.push(Holding { ..name, kg: after }) }
        if well.hours_open == 0 { expect after <= before }
      }
    }
  }

  has_stock = period.terminal.stock is not none
  expect stocks.all(stock => (stock is not none) == has_stock)
  expect allocation.closing_stock == if has_stock { closed } else { none }
  given = opening.filter(holding => holding.kg > 0)
  expect given.size == opened.size and given.all(holding => opened.has(holding))
}

// The opening stock lands first, by what each well holds. The rest lands by what each field has
// left after fuel, and then by what each of its wells has.
fn audit_landing(period: Period, allocation: Allocation, component: Str) {
  terminal = entry(allocation.junctions, period.terminal.name)
  (opening, products) = (held(terminal.opening, component), kg(terminal.outflow, component))
  arrived = terminal.inflows.values().sum(masses => kg(masses, component))
  for _, field in allocation.fields {
    if products <= opening {
      for _, well in field.wells {
        own = held(well.opening, component)
        expect is_in_proportion(landed(well, component), products, own, opening, within_kg: 1)
      }

      continue
    }

    fresh = landed(field.total, component) - held(field.total.opening, component)
    left = left_after_fuel(field.total, component)
    expect is_in_proportion(fresh, products - opening, left, arrived, within_kg: 1)
    for _, well in field.wells {
      own = landed(well, component) - held(well.opening, component)
      expect is_in_proportion(own, fresh, left_after_fuel(well, component), left, within_kg: 1)
    }
  }
}

// Each paying field pays a compressor by what it still has when it gets there. The exempt ones pay
// only what's more than all of that, in the same way.
fn audit_fuel_proportions(period: Period, allocation: Allocation, component: Str) {
  for name, balance in allocation.junctions {
    inflow = balance.inflows.values().sum(masses => kg(masses, component))
    exempt_inflow = period.fields
      .filter(field => field.fuel_exempt)
      .sum(field => reaching(period, allocation, field, name, component))
    burned = kg(balance.fuel, component)
    uncovered = max(burned - (inflow - exempt_inflow), 0)
    for field in period.fields {
      charged = kg_under(entry(allocation.fields, field.name).total.fuel, name, component)
      own = reaching(period, allocation, field, name, component)
      expect if field.fuel_exempt {
        is_in_proportion(charged, uncovered, own, exempt_inflow, within_kg: 1)
      } else {
        is_in_proportion(charged, burned - uncovered, own, inflow - exempt_inflow, within_kg: 1)
      }
    }
  }
}

// What a field has left when it gets to the named place, or 0 if it never does.
fn reaching(
  period: Period,
  allocation: Allocation,
  field: Field,
  name: Str,
  component: Str,
) -> Int {
  share = entry(allocation.fields, field.name).total
  passed = route(period, field)
  position = passed.find(name) else return 0
  kg(share.produced, component)
    - passed[..position].sum(earlier => kg_under(share.fuel, earlier, component))
}

// Each field gets a product by what it delivered. The products are rounded in turn, and
// each may inherit a kilogram from every one before it.
fn audit_product_proportions(period: Period, allocation: Allocation, component: Str) {
  shares = allocation.fields.map((_, field) => field.total)
  all = kg(entry(allocation.junctions, period.terminal.name).outflow, component)
  for j, product in period.terminal.products {
    total = shares.sum(share => kg_under(share.products, product.name, component))
    for share in shares {
      own = left_after_fuel(share, component)
        + held(share.opening, component)
        - held(share.closing, component)
      received = kg_under(share.products, product.name, component)
      expect is_in_proportion(received, total, own, all, within_kg: j + 1)
    }
  }
}

// Each well has a part of each of its field's charges and products, by what it produced. If there's
// stock, its part of a product is by what it delivered.
fn audit_well_proportions(field: FieldShare, component: Str) {
  total = field.total
  lines = (total.fuel.values() + total.products.values()).count(masses => masses.has(component))
  for _, well in field.wells {
    produced = (kg(well.produced, component), kg(total.produced, component))
    sent = if total.opening is none {
      produced
    } else {
      (landed(well, component), landed(total, component))
    }

    parts = total.fuel.map(
      (name, masses) => (kg_under(well.fuel, name, component), masses, produced)
    )
      + total.products.map(
        (name, masses) => (kg_under(well.products, name, component), masses, sent)
      )
    for (part, masses, (own, all)) in parts {
      expect is_in_proportion(part, kg(masses, component), own, all, within_kg: lines)
    }
  }
}

// Whether `part` is to `total` as `weight` is to `all_weights`. A part of nothing is exactly zero.
fn is_in_proportion(part: Int, total: Int, weight: Int, all_weights: Int, within_kg: Int) -> Bool {
  if total == 0 or weight == 0 { return part == 0 }
  (i128(part) * all_weights - i128(total) * weight).abs() < i128(within_kg) * all_weights
}

fn audit_compositions(period: Period, allocation: Allocation) {
  var in_order = List<LeftOut>()
  for reading in analyzed_readings(period) {
    parts = period.components.map(component => {
      product = reading.product
        else return kg(entry(allocation.junctions, reading.site).fuel, component.name)
      in_product(allocation, product, component.name)
    })

    lines = period.components.map(component => {
      allocation.left_out
        .filter(line => {
          line.site == reading.site
            and line.product == reading.product
            and line.component == component.name
        })
        .first()
    })

    is_supplied = if reading.product is none {
      supplied_at(period, reading.site)
    } else {
      supplied_ashore(period, allocation)
    }

    audit_analyzed(reading, is_supplied, parts, lines)
    in_order.append(lines.filter_map(line => line))
  }

  expect allocation.left_out == in_order

  for junction in period.junctions {
    fuel = junction.fuel else continue
    if fuel.composition is not none { continue }
    inflow = expected_inflow(period, allocation, junction.name)
    burned = entry(allocation.junctions, junction.name).fuel
    parts = period.components.map(component => kg(burned, component.name))
    expect_mixture(parts, fuel.kg, unstated_fuel_fractions(period, junction.name, fuel.kg, inflow))
  }
}

// The opening stock counts unless the products show more of the component. Then it all lands, by
// what each of them shows. `audit_analyzed` checks what they're said to show.
fn supplied_ashore(period: Period, allocation: Allocation) -> List<Bool> {
  terminal = entry(allocation.junctions, period.terminal.name)
  var is_supplied = supplied_at(period, period.terminal.name)
  for c, component in period.components {
    opening = held(terminal.opening, component.name)
    if is_supplied[c] or opening == 0 { continue }
    got = period.terminal.products.map(
      product => in_product(allocation, product.name, component.name)
    )
    shortfalls = period.terminal.products.map(product => {
      allocation.left_out
        .filter(line => line.product == product.name and line.component == component.name)
        .sum(line => line.kg)
    })

    is_supplied[c] = shortfalls.sum() == 0
    if is_supplied[c] {
      expect F64(opening) >= shown_in_products(period, c).sum(shown => (shown - 0.001).floor())
      continue
    }

    expect got.sum() == opening
    for j, part in got {
      shown = part + shortfalls[j]
      expect is_in_proportion(part, opening, shown, opening + shortfalls.sum(), within_kg: 1)
    }
  }

  is_supplied
}

fn in_product(allocation: Allocation, product: Str, component: Str) -> Int {
  allocation.fields.values().sum(field => kg_under(field.total.products, product, component))
}

// What a reading shows of a component that wasn't supplied came from stock, or was reported as a
// trace. The rest of the reading has the rest of its composition. The lists are by component.
fn audit_analyzed(reading: Analyzed, is_supplied: [Bool], parts: [Int], lines: [LeftOut?]) {
  supplied_parts = List.filled_by(parts.size, c => if is_supplied[c] { parts[c] } else { 0 })
  if lines.all(line => line is none) and supplied_parts == parts {
    expect_mixture(parts, reading.kg, reading.fractions)
    return
  }

  expect lines.sum(line => line?.kg else 0) <= reading.trace_limit()
  for c, line in lines {
    if line is some(reported) { expect reported.kg > 0 and not is_supplied[c] }
    if not is_supplied[c] {
      expect (F64(parts[c] + (line?.kg else 0)) - F64(reading.kg) * reading.fractions[c]).abs()
        < 1.001
    }
  }

  kept = List.filled_by(parts.size, c => if is_supplied[c] { reading.fractions[c] } else { 0.0 })
  if supplied_parts.sum() > 0 {
    expect_mixture(
      supplied_parts,
      supplied_parts.sum(),
      kept.map(fraction => fraction / kept.sum()),
    )
  }
}

fn expect_mixture(parts: [Int], total: Int, fractions: [F64]) {
  for c, fraction in fractions {
    expect (F64(parts[c]) - F64(total) * fraction).abs() < 1.001
    if fraction == 0.0 { expect parts[c] == 0 }
  }
}

fn audit_allowances(period: Period, allocation: Allocation) {
  terminal = entry(allocation.junctions, period.terminal.name)
  for c, component in period.components {
    expect kg(terminal.outflow, component.name)
      <= most_allowed(period, held(terminal.opening, component.name), read_in_all(period, c))
  }
}

fn audit_totals(period: Period, allocation: Allocation) {
  for junction in period.junctions {
    expect entry(allocation.junctions, junction.name).fuel.values().sum()
      == (junction.fuel?.kg else 0)
  }

  for product in period.terminal.products {
    expect allocation.fields.values().sum(field => delivered(field.total, product.name))
      == product.kg
    owned = allocation.owners.values().sum(owner => kg(owner.products, product.name))
    expect owned == if product.saleable { product.kg } else { 0 }
  }
}

fn audit_owners(period: Period, allocation: Allocation) {
  sources = allocation.owners.values().flat_map(owner => owner.wells)
  for product in period.terminal.products.filter(product => product.saleable) {
    for _, owner in allocation.owners {
      expect owner.wells.sum(source => kg(source.products, product.name))
        == kg(owner.products, product.name)
    }

    for field in period.fields {
      share = entry(allocation.fields, field.name)
      for name, well in share.wells {
        from_well = sources.filter(source => source.field == field.name and source.well == name)
        expect from_well.sum(source => kg(source.products, product.name))
          == delivered(well, product.name)
      }

      for o, name in field.owners.keys() {
        percent = entry(field.owners, name)
        from_field =
          entry(allocation.owners, name).wells.filter(source => source.field == field.name)
        owned = from_field.sum(source => kg(source.products, product.name))
        due = F64(delivered(share.total, product.name)) * F64(percent) / 100.0
        expect (F64(owned) - due).abs() < 1.001

        // It comes from all the wells alike. The owners are rounded in turn, as the products are.
        expect from_field.map(source => source.well) == share.wells.keys()
        for source in from_field {
          expect is_in_proportion(
            kg(source.products, product.name),
            owned,
            delivered(entry(share.wells, source.well), product.name),
            delivered(share.total, product.name),
            within_kg: o + 1,
          )
        }
      }
    }
  }
}

// What an adjustment should say, before its measurement is rounded. `parts` has the kilograms of
// each component, or nothing if the measurement has no analysis of its own.
type Line {
  kind: Kind,
  site: Text,
  well: Text?,
  kg: F64,
  parts: List<F64>,
  uncertainty_kg: F64,
  allocated: Masses,
}

fn audit_adjustments(period: Period, allocation: Allocation) {
  lines = junction_lines(period, allocation)
    + period.fields.flat_map(
      field => field_lines(period, field, entry(allocation.fields, field.name))
    )
    + stock_lines(period, allocation)
  expect allocation.adjustments.size == lines.size
  for i, line in lines {
    shown = allocation.adjustments[i]
    expect shown.kind == line.kind and shown.site == line.site and shown.well == line.well
    expect shown.allocated_kg == line.allocated.values().sum()
    expect (F64(shown.measured_kg) - line.kg).abs() < 0.501
    expect (F64(shown.uncertainty_kg) - line.uncertainty_kg).abs() < 0.501

    // A part that's half a kilogram past the uncertainty may be rounded either way.
    var moved = F64((shown.allocated_kg - shown.measured_kg).abs())
    for c, part in line.parts {
      moved = max(moved, (F64(kg(line.allocated, period.components[c].name)) - part).abs())
    }

    excess = moved - F64(shown.uncertainty_kg)
    expect if shown.suspect { excess > 0.499 } else { excess < 0.501 }
  }
}

fn stated_parts(period: Period, total: F64, composition: Composition?) -> List<F64> {
  stated_fractions(period, composition else return []).map(fraction => total * fraction)
}

fn junction_lines(period: Period, allocation: Allocation) -> List<Line> {
  period.junctions.filter_map(junction => {
    meter = try junction.meter
    Line {
      kind: :junction_meter,
      site: junction.name,
      well: none,
      kg: F64(meter.kg),
      parts: stated_parts(period, F64(meter.kg), meter.composition),
      uncertainty_kg: F64(meter.kg) * F64(meter.uncertainty_percent) / 100.0,
      allocated: entry(allocation.junctions, junction.name).outflow,
    }
  })
}

fn stock_lines(period: Period, allocation: Allocation) -> List<Line> {
  stock = period.terminal.stock else return []
  [
    Line {
      kind: :line_stock,
      site: period.terminal.name,
      well: none,
      kg: F64(stock.kg),
      parts: stated_parts(period, F64(stock.kg), stock.composition),
      uncertainty_kg: F64(stock.kg) * F64(stock.uncertainty_percent) / 100.0,
      allocated: entry(allocation.junctions, period.terminal.name).closing else Map(),
    },
  ]
}

fn field_lines(period: Period, field: Field, share: FieldShare) -> List<Line> {
  var lines = List<Line>()
  if not field.meters.is_empty() {
    squares = field.meters.map(meter => (F64(meter.kg) * F64(meter.uncertainty_percent)).powi(2))
    lines.push(Line {
      kind: :field_meters,
      site: field.name,
      well: none,
      kg: F64(field.meters.sum(meter => meter.kg)),
      parts: List.filled_by(period.components.size, c => {
        field.meters.sum(meter => stated_parts(period, F64(meter.kg), meter.composition)[c])
      }),
      uncertainty_kg: squares.sum().sqrt() / 100.0,
      allocated: share.total.produced,
    })
  }

  for well in field.wells {
    (tested, flow) = tested_flow(well) else continue
    lines.push(Line {
      kind: :well_test,
      site: field.name,
      well: well.name,
      kg: flow,
      parts: stated_parts(period, flow, tested.composition),
      uncertainty_kg: flow * F64(tested.uncertainty_percent) / 100.0,
      allocated: entry(share.wells, well.name).produced,
    })
  }

  lines
}
