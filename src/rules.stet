// The rules in NOTES.md, as `allocate` claims them: by name, from the period and the result alone.
// They come in order, after the lookups that they share. Rule 5 is only tested.
part of allocation

// The kilograms under a name, which is a component's, or in an owner's share a product's.
pub spec fn kg_of(masses: Masses, name: Str) -> Int { masses.get(name) else 0 }

pub spec fn kg_under(table: Map<Text, Masses>, name: Str, component: Str) -> Int {
  if table.get(name) is some(masses) { kg_of(masses, component) } else { 0 }
}

pub spec fn kg_held(stock: Masses?, component: Str) -> Int {
  if stock is some(masses) { kg_of(masses, component) } else { 0 }
}

// The rules are stated for the period's components, so nothing may be listed under another name.
pub spec fn has_only(masses: Masses, components: [Component]) -> Bool {
  every name, _ in masses {
    any component in components { component.name == name }
  }
}

// A stock is shown just when the period has one.
pub spec fn is_stock_of(stock: Masses?, period: Period) -> Bool {
  if stock is some(masses) {
    period.terminal.stock is not none and has_only(masses, period.components)
  } else {
    period.terminal.stock is none
  }
}

// All of one component in a share's fuel, and in its products.
pub spec fn Share.burned(self, component: Str) -> Int {
  @fuel.values().sum(masses => kg_of(masses, component))
}

pub spec fn Share.landed(self, component: Str) -> Int {
  @products.values().sum(masses => kg_of(masses, component))
}

// All of one product in a share, whatever its components.
pub spec fn Share.delivered(self, product: Str) -> Int {
  if @products.get(product) is some(masses) { masses.values().sum() } else { 0 }
}

pub spec fn add_up_to(shares: [Share], opening: Masses?, closing: Masses?, component: Str) -> Bool {
  shares.sum(share => kg_held(share.opening, component)) == kg_held(opening, component)
    and shares.sum(share => kg_held(share.closing, component)) == kg_held(closing, component)
}

// What a list of stock gives one well of one component.
pub spec fn held_by(holdings: [Holding], field: Str, well: Str, component: Str) -> Int {
  holdings.sum(holding => {
    if holding.field == field and holding.well == well and holding.component == component {
      holding.kg
    } else {
      0
    }
  })
}

pub spec fn held_in_all(holdings: [Holding], component: Str) -> Int {
  holdings.sum(holding => if holding.component == component { holding.kg } else { 0 })
}

// Rule 1, at the terminal and at each junction.
pub spec fn all_balance(junctions: Map<Text, Balance>, period: Period) -> Bool {
  opaque

  junctions.get(period.terminal.name) is some(terminal)
    and terminal.fuel.values().sum() == 0
    and every name, balance in junctions {
      balance.is_balanced(period)
        and every inlet, _ in balance.inflows { period.has_pipe(inlet, name) }
        and (name == period.terminal.name or period.junctions.any(known => known.name == name))
    }
    and every junction in period.junctions {
      junctions.get(junction.name) is some(balance)
        and balance.fuel.values().sum() == (junction.fuel?.kg else 0)
        and balance.has_no_stock(period.components)
        and junctions.get(junction.flows_to) is some(next)
        and next.receives(balance.outflow, junction.name, period.components)
    }
}

pub spec fn Balance.is_balanced(self, period: Period) -> Bool {
  has_only(@fuel, period.components)
    and has_only(@outflow, period.components)
    and is_stock_of(@opening, period)
    and is_stock_of(@closing, period)
    and every _, masses in @inflows { has_only(masses, period.components) }
    and every component in period.components {
      name = component.name
      kg_held(@opening, name) + @inflows.values().sum(masses => kg_of(masses, name))
        == kg_of(@outflow, name) + kg_of(@fuel, name) + kg_held(@closing, name)
    }
}

pub spec fn Balance.has_no_stock(self, components: [Component]) -> Bool {
  every component in components {
    kg_held(@opening, component.name) == 0 and kg_held(@closing, component.name) == 0
  }
}

// What leaves one end of a pipe is among the inflows at its other end.
pub spec fn Balance.receives(self, sent: Masses, from: Str, components: [Component]) -> Bool {
  every component in components {
    kg_under(@inflows, from, component.name) == kg_of(sent, component.name)
  }
}

// Rules 2 and 3, and the part of rule 4 that says who may be charged.
pub spec fn FieldShare.is_fair(self, period: Period, field: Field) -> Bool {
  opaque

  @total.is_whole(period, field)
    and every component in period.components {
      has_supplied(field, component) or kg_of(@total.produced, component.name) == 0
    }
    and @wells.size == field.wells.size
    and every w, well in field.wells {
      @wells.key_at(w) == well.name
        and @wells.value_at(w).is_whole(period, field)
        and (well.hours_open > 0 or @wells.value_at(w).produced.values().sum() == 0)
    }
}

// All that was in stock or was produced is a product, is still in stock, or was burned on the
// field's way to shore, and nothing else is. Only what was produced is burned. So a share that
// produced nothing has no fuel, and no more product or stock than it opened with.
pub spec fn Share.is_whole(self, period: Period, field: Field) -> Bool {
  opaque

  has_only(@produced, period.components)
    and is_stock_of(@opening, period)
    and is_stock_of(@closing, period)
    and every name, masses in @fuel {
      period.is_on_route(field, name) and has_only(masses, period.components)
    }
    and @products.size == period.terminal.products.size
    and every product in period.terminal.products { @products.has(product.name) }
    and every _, masses in @products { has_only(masses, period.components) }
    and every component in period.components {
      name = component.name
      @burned(name) + @landed(name) + kg_held(@closing, name)
          == kg_held(@opening, name) + kg_of(@produced, name)
        and @burned(name) <= kg_of(@produced, name)
    }
}

// The rest of rule 4, and the same for the products and the stock: the fields' shares add up to
// what was burned, what landed and what the line held.
pub spec fn is_shared_in_full(
  junctions: Map<Text, Balance>,
  shares: [FieldShare],
  period: Period,
) -> Bool {
  opaque

  every name, balance in junctions {
    every component in period.components {
      shares.sum(share => kg_under(share.total.fuel, name, component.name))
        == kg_of(balance.fuel, component.name)
    }
  }
    and junctions.get(period.terminal.name) is some(terminal)
    and every component in period.components {
      period.terminal.products.sum(product => {
        shares.sum(share => kg_under(share.total.products, product.name, component.name))
      }) == kg_of(terminal.outflow, component.name)
    }
    and every component in period.components {
      totals = shares.map(share => share.total)
      add_up_to(totals, terminal.opening, terminal.closing, component.name)
    }
    and every product in period.terminal.products {
      shares.sum(share => share.total.delivered(product.name)) == product.kg
    }
}

// Rule 6.
pub spec fn are_paid(
  owners: Map<Text, OwnerShare>,
  shares: Map<Text, FieldShare>,
  period: Period,
  saleable: [Text],
) -> Bool {
  opaque

  every name, owner in owners {
    owner.is_summed(saleable)
      and every source in owner.wells { owns_source(name, source, period.fields) }
  }
    and shares.size == period.fields.size
    and every f, field in period.fields { is_paid_out(owners, field, shares.value_at(f), saleable) }
    and every product in period.terminal.products {
      owners.values().sum(owner => kg_of(owner.products, product.name))
        == if product.saleable { product.kg } else { 0 }
    }
}

// An owner has just the saleable products, and each total is the sum of its sources.
pub spec fn OwnerShare.is_summed(self, saleable: [Text]) -> Bool {
  @products.keys() == saleable
    and every source in @wells { source.products.keys() == saleable }
    and every product in saleable {
      kg_of(@products, product) == @wells.sum(source => kg_of(source.products, product))
    }
}

pub spec fn owns_source(owner: Str, source: Source, fields: [Field]) -> Bool {
  any field in fields { field.name == source.field and field.owners.has(owner) }
}

// Each of the field's owners has their percentage of it, with a source for each well, and between
// them they have exactly what each well delivered.
pub spec fn is_paid_out(
  owners: Map<Text, OwnerShare>,
  field: Field,
  share: FieldShare,
  saleable: [Text],
) -> Bool {
  opaque

  every name, percent in field.owners {
    sources = sources_from(owners, name, field.name)
    sources.size == share.wells.size
      and every w, source in sources { source.well == share.wells.key_at(w) }
      and every product in saleable {
        owned = sources.sum(source => kg_of(source.products, product))
        is_near_equity(owned, share.total.delivered(product), percent)
      }
  }
    and every product in saleable {
      every w in 0..share.wells.size {
        field.owners.keys().sum(name => kg_at(sources_from(owners, name, field.name), w, product))
          == share.wells.value_at(w).delivered(product)
      }
    }
}

pub spec fn sources_from(owners: Map<Text, OwnerShare>, name: Str, field: Str) -> [Source] {
  if owners.get(name) is some(owner) {
    owner.wells.filter(source => source.field == field)
  } else {
    []
  }
}

pub spec fn kg_at(sources: [Source], at: Int, product: Str) -> Int {
  if sources.get(at) is some(source) { kg_of(source.products, product) } else { 0 }
}

// It's less than a kilogram from that percentage of the total. A Percent's unit is a millionth.
pub spec fn is_near_equity(kg: Int, total: Int, percent: Percent) -> Bool {
  (kg * 100_000_000 - total * percent.units).abs() < 100_000_000
}

// The rest of rule 6. A field's wells add up to it: in what they produced, in each stock, at each
// compressor and in each product.
pub spec fn FieldShare.is_traced(self, period: Period) -> Bool {
  opaque

  wells = @wells.values()
  every component in period.components {
    wells.sum(well => kg_of(well.produced, component.name))
        == kg_of(@total.produced, component.name)
      and add_up_to(wells, @total.opening, @total.closing, component.name)
      and every junction in period.junctions {
        wells.sum(well => kg_under(well.fuel, junction.name, component.name))
          == kg_under(@total.fuel, junction.name, component.name)
      }
      and every product in period.terminal.products {
        wells.sum(well => kg_under(well.products, product.name, component.name))
          == kg_under(@total.products, product.name, component.name)
      }
  }
    and every product in period.terminal.products {
      wells.sum(well => well.delivered(product.name)) == @total.delivered(product.name)
    }
}

// Rule 7.
pub spec fn has_no_failed_meter(period: Period) -> Bool {
  every field in period.fields {
    field.meters.is_empty() or 10 * metered(field) >= tested(field)
  } and every junction in period.junctions { is_believable(period, junction) }
}

pub spec fn is_believable(period: Period, junction: Junction) -> Bool {
  meter = junction.meter else return true
  accounted = trillionths(meter.kg + burned_up_to(period, junction.name))
  meter.kg == 0 or 10 * accounted >= read_behind(period, junction.name)
}

pub spec fn burned_up_to(period: Period, name: Str) -> Int {
  period.junctions.sum(junction => if period.reaches(junction.name, name) {
    junction.fuel?.kg else 0
  } else {
    0
  })
}

pub spec fn read_behind(period: Period, name: Str) -> Int {
  period.fields.sum(field => if period.is_on_route(field, name) { field_reading(field) } else { 0 })
}

pub spec fn field_reading(field: Field) -> Int {
  if field.meters.is_empty() { tested(field) } else { metered(field) }
}

// A rate and the hours are each in millionths, so masses are compared in trillionths of a kilogram.
pub spec fn trillionths(kg: Int) -> Int { kg * 1_000_000_000_000 }

pub spec fn metered(field: Field) -> Int { trillionths(field.meters.sum(meter => meter.kg)) }

pub spec fn tested(field: Field) -> Int {
  field.wells.sum(well => {
    if well.test is some(last) { last.kg_per_hour.units * well.hours_open.units } else { 0 }
  })
}

// Rule 8: whatever is left out of a product, or of fuel, is reported.
pub spec fn reports_every_product(
  left_out: [LeftOut],
  shares: [FieldShare],
  period: Period,
  opening: [Holding],
) -> Bool {
  every product in period.terminal.products {
    landed = period.components.map(component => {
      shares.sum(share => kg_under(share.total.products, product.name, component.name))
    })

    reports_product(left_out, period, opening, product, landed)
  }
}

pub spec fn reports_product(
  left_out: [LeftOut],
  period: Period,
  opening: [Holding],
  product: Product,
  landed: [Int],
) -> Bool {
  stated = product.composition.split(product.kg, period.components)
  missing = range_list(0, stated.size).map(c => stated[c] - (landed.get(c) else 0))
  is_reported(left_out, period, opening, period.terminal.name, product.name, missing)
}

pub spec fn reports_fuel(left_out: [LeftOut], period: Period, opening: [Holding]) -> Bool {
  every junction in period.junctions {
    if junction.fuel is some(fuel) and fuel.composition is some(composition) {
      stated = composition.split(fuel.kg, period.components)
      is_reported(left_out, period, opening, junction.name, none, stated)
    }
  }
}

// `missing` has what a reading's whole analysis shows of each component, beyond what was allocated.
// Each one counts as supplied, or is listed with those kilograms.
pub spec fn is_reported(
  left_out: [LeftOut],
  period: Period,
  opening: [Holding],
  site: Str,
  product: Str?,
  missing: [Int],
) -> Bool {
  missing.size == period.components.size and every c, component in period.components {
    missing[c] <= 0 or counts_as_supplied(period, opening, site, c) or any line in left_out {
      line.site == site
        and line.product == product
        and line.component == component.name
        and line.kg == missing[c]
    }
  }
}

pub spec fn counts_as_supplied(period: Period, opening: [Holding], site: Str, c: Int) -> Bool {
  component = period.components.get(c) else return false
  was_supplied(period, site, component)
    or site == period.terminal.name and is_in_stock(period, c, held_in_all(opening, component.name))
}

pub spec fn was_supplied(period: Period, site: Str, component: Component) -> Bool {
  any field in period.fields {
    period.is_on_route(field, site) and has_supplied(field, component)
  }
}

// Whether an opening stock of `held` is enough for component number `c` to count as supplied.
pub spec fn is_in_stock(period: Period, c: Int, held: Int) -> Bool {
  held > 0 and held >= shown_ashore(period, c)
}

pub spec fn shown_ashore(period: Period, c: Int) -> Int {
  period.terminal.products.sum(product => {
    product.composition.split(product.kg, period.components).get(c) else 0
  })
}

// The rest of rule 8. If the products show more than the only stock there is, it all lands.
pub spec fn lands_short_stock(
  junctions: Map<Text, Balance>,
  period: Period,
  opening: [Holding],
) -> Bool {
  junctions.get(period.terminal.name) is some(terminal)
    and every c, component in period.components {
      was_supplied(period, period.terminal.name, component)
        or lands_if_short(period, opening, c, kg_of(terminal.outflow, component.name))
    }
}

pub spec fn lands_if_short(period: Period, opening: [Holding], c: Int, landed: Int) -> Bool {
  component = period.components.get(c) else return false
  held = held_in_all(opening, component.name)
  held >= shown_ashore(period, c) or landed >= held
}

// Rule 9, from one period's list to the next one's.
pub spec fn carries_stock(
  opening: [Holding],
  closing: [Holding],
  shares: Map<Text, FieldShare>,
  period: Period,
) -> Bool {
  names_are_known(opening, period)
    and names_are_known(closing, period)
    and shares.size == period.fields.size
    and every f, field in period.fields {
      shares.value_at(f).carries(opening, closing, field, period.components)
    }
}

pub spec fn FieldShare.carries(
  self,
  opening: [Holding],
  closing: [Holding],
  field: Field,
  components: [Component],
) -> Bool {
  opaque

  @wells.size == field.wells.size and every w, well in field.wells {
    every component in components {
      before = held_by(opening, field.name, well.name, component.name)
      after = held_by(closing, field.name, well.name, component.name)
      @wells.value_at(w).carries(component.name, before, after)
        and (well.hours_open > 0 or after <= before)
    }
  }
}

pub spec fn Share.carries(self, component: Str, before: Int, after: Int) -> Bool {
  kg_held(@opening, component) == before
    and kg_held(@closing, component) == after
    and before + kg_of(@produced, component) == @burned(component) + @landed(component) + after
}

// Rule 9 is stated for the period's wells and components, so no stock may be under another name.
pub spec fn names_are_known(holdings: [Holding], period: Period) -> Bool {
  every holding in holdings { is_known(holding, period) }
}

pub spec fn is_known(holding: Holding, period: Period) -> Bool {
  (any component in period.components { component.name == holding.component })
    and any field in period.fields {
      field.name == holding.field and any well in field.wells { well.name == holding.well }
    }
}

// Rule 10. A field's wells add up to it, so this covers them too.
pub spec fn exempt_pay_last(shares: [FieldShare], period: Period) -> Bool {
  opaque

  shares.size == period.fields.size and every f, field in period.fields {
    not field.fuel_exempt or every junction in period.junctions {
      every component in period.components {
        kg_under(shares[f].total.fuel, junction.name, component.name) == 0
          or payers_are_used_up(shares, period, junction.name, component.name)
      }
    }
  }
}

pub spec fn payers_are_used_up(
  shares: [FieldShare],
  period: Period,
  compressor: Str,
  component: Str,
) -> Bool {
  shares.size == period.fields.size and every f, field in period.fields {
    field.fuel_exempt
      or not period.is_on_route(field, compressor)
      or shares[f].total.is_used_up(period, compressor, component)
  }
}

// All that was produced of the component was burned, at this compressor or upstream of it.
pub spec fn Share.is_used_up(self, period: Period, compressor: Str, component: Str) -> Bool {
  @burned(component) == kg_of(@produced, component) and every junction in period.junctions {
    kg_under(@fuel, junction.name, component) == 0 or period.reaches(junction.name, compressor)
  }
}

// Rule 11. The terminal's outflow is its products.
pub spec fn lands_within_allowance(
  junctions: Map<Text, Balance>,
  period: Period,
  opening: [Holding],
) -> Bool {
  junctions.get(period.terminal.name) is some(terminal)
    and every c, component in period.components {
      is_allowed(period, opening, c, kg_of(terminal.outflow, component.name))
    }
}

pub spec fn is_allowed(period: Period, opening: [Holding], c: Int, landed: Int) -> Bool {
  component = period.components.get(c) else return false
  allowance = held_in_all(opening, component.name) + 10 * (total_read(period).get(c) else 0)
  1000 * (landed - allowance) <= period.terminal.products.sum(product => product.kg)
}
