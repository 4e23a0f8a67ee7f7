// Checks an allocation against the rules as an owner's auditor would: by name, from the period and
// the result alone, with none of the library's own arithmetic.
import ./allocation { Allocation, Masses, Share }
import ./period { Field, Period }

pub fn audit(period: Period, allocation: Allocation) {
  expect allocation.junctions.size == period.junctions.size + 1
  expect allocation.fields.size == period.fields.size
  for component in period.components {
    audit_junctions(period, allocation, component.name)
    for field in period.fields { audit_field(period, allocation, field, component.name) }
  }

  audit_totals(period, allocation)
  audit_owners(period, allocation)
}

fn audit_junctions(period: Period, allocation: Allocation, component: Str) {
  shares = allocation.fields.map((_, field) => field.total)
  for name, balance in allocation.junctions {
    inflow = balance.inflows.values().sum(masses => kg(masses, component))
    expect inflow == kg(balance.outflow, component) + kg(balance.fuel, component)
    expect shares.sum(share => kg_under(share.fuel, name, component)) == kg(balance.fuel, component)

    feeders = period.junctions.filter(junction => junction.flows_to == name)
    fields = period.fields.filter(field => field.flows_to == name)
    expect balance.inflows.size == feeders.size + fields.size
    for feeder in feeders {
      expect entry(balance.inflows, feeder.name) == entry(allocation.junctions, feeder.name).outflow
    }

    for field in fields {
      expect entry(balance.inflows, field.name)
        == entry(allocation.fields, field.name).total.produced
    }
  }
}

fn audit_field(period: Period, allocation: Allocation, field: Field, component: Str) {
  share = entry(allocation.fields, field.name)
  wells = share.wells.values()
  if not supplies(field, component) { expect kg(share.total.produced, component) == 0 }
  for well in field.wells {
    if well.hours_open == 0 { expect entry(share.wells, well.name).produced.is_empty() }
  }

  for each_share in wells + [share.total] {
    used =
      (each_share.fuel.values() + each_share.products.values()).sum(masses => kg(masses, component))
    expect used == kg(each_share.produced, component)
    for compressor, _ in each_share.fuel { expect route(period, field).has(compressor) }
  }

  for name, masses in share.total.fuel {
    expect wells.sum(well => kg_under(well.fuel, name, component)) == kg(masses, component)
  }

  for name, masses in share.total.products {
    expect wells.sum(well => kg_under(well.products, name, component)) == kg(masses, component)
  }

  expect wells.sum(well => kg(well.produced, component)) == kg(share.total.produced, component)
}

fn audit_totals(period: Period, allocation: Allocation) {
  for junction in period.junctions {
    expect entry(allocation.junctions, junction.name).fuel.values().sum()
      == (junction.fuel?.kg else 0)
  }

  for product in period.terminal.products {
    expect allocation.fields.values().sum(field => delivered(field.total, product.name))
      == product.kg
    owned = allocation.owners.values().sum(owner => kg(owner.products, product.name))
    expect owned == if product.saleable { product.kg } else { 0 }
  }
}

fn audit_owners(period: Period, allocation: Allocation) {
  sources = allocation.owners.values().flat_map(owner => owner.wells)
  for product in period.terminal.products.filter(product => product.saleable) {
    for _, owner in allocation.owners {
      expect owner.wells.sum(source => kg(source.products, product.name))
        == kg(owner.products, product.name)
    }

    for field in period.fields {
      share = entry(allocation.fields, field.name)
      for name, well in share.wells {
        from_well = sources.filter(source => source.field == field.name and source.well == name)
        expect from_well.sum(source => kg(source.products, product.name))
          == delivered(well, product.name)
      }

      for name, percent in field.owners {
        from_field =
          entry(allocation.owners, name).wells.filter(source => source.field == field.name)
        owned = from_field.sum(source => kg(source.products, product.name))
        due = F64(delivered(share.total, product.name)) * F64(percent) / 100.0
        expect (F64(owned) - due).abs() < 1.001
      }
    }
  }
}

pub fn supplies(field: Field, component: Str) -> Bool {
  analyses = if field.meters.is_empty() {
    field.wells
      .filter(well => well.hours_open > 0)
      .filter_map(well => well.test)
      .filter(tested => tested.kg_per_hour > 0)
      .filter_map(tested => tested.composition)
  } else {
    field.meters.filter(meter => meter.kg > 0).map(meter => meter.composition)
  }

  analyses.any(analysis => match analysis {
    :mass_percent(parts) | :mole_percent(parts) => parts.get(component) is some(part) and part > 0
  })
}

// The names of the junctions that a field's stream passes, and then the terminal's.
pub fn route(period: Period, field: Field) -> List<Text> {
  var names: List<Text> = [field.flows_to]
  while period.junctions.first_where(junction => junction.name == names[names.size - 1])
      is some(last) {
    names.push(last.flows_to)
  }

  names
}

pub fn entry<T>(map: Map<Text, T>, name: Str) -> read T {
  map.get(name) else panic("{name} is missing")
}

pub fn kg(masses: Masses, name: Str) -> Int { masses.get(name) else 0 }

fn kg_under(table: Map<Text, Masses>, name: Str, component: Str) -> Int {
  kg(table.get(name) else return 0, component)
}

fn delivered(share: Share, product: Str) -> Int { entry(share.products, product).values().sum() }
