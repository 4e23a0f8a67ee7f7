// Credits each field's saleable products to its owners, well by well.
part proofs/owners

import ./allocation { FieldShare, OwnerShare, Source, are_paid, is_near_equity, is_paid_out, kg_at }
import ./allocation { kg_of, owns_source, sources_from }
import ./equity { divide_among_owners }
import ./mass { Kg }
import ./period { Field, Period }

// `shares` is in the order of the period's fields.
pub fn pay_owners(period: Period, shares: Map<Text, FieldShare>) -> Map<Text, OwnerShare> {
  proved require period.is_sound() and period.fields.all_distinct(field => field.name)
  proved require shares.size == period.fields.size
  proved require every share in shares.values() { share.is_traced(period) }
  proved require every product in period.terminal.products {
    shares.values().sum(share => share.total.delivered(product.name)) == product.kg
  }

  claim are_paid(result, shares, period, period.saleable_products())

  saleable = period.saleable_products()
  prove every f, field in period.fields { can_divide(field, shares.value_at(f), saleable) } by {
    traced_share_divides(period, field, shares.value_at(f), saleable)
  }

  owners = credit_fields(period.fields, shares, saleable)
  prove every product in period.terminal.products {
    credited(owners, product.name) == if product.saleable { product.kg } else { 0 }
  } by {
    prove product.saleable
      or every owner in owners.values() { not owner.products.has(product.name) }
  }

  owners
}

fn credit_fields(
  fields: [Field],
  shares: Map<Text, FieldShare>,
  saleable: [Text],
) -> Map<Text, OwnerShare> {
  proved require shares.size == fields.size and fields.all_distinct(field => field.name)
  proved require saleable.all_distinct(name => name)
  proved require every f, field in fields { can_divide(field, shares.value_at(f), saleable) }
  claim are_summed(result, saleable) and are_owned(result, fields)
  claim every f, field in fields { is_paid_out(result, field, shares.value_at(f), saleable) }
  claim every product in saleable {
    credited(result, product) == shares.values().sum(share => share.total.delivered(product))
  }

  var owners = Map<Text, OwnerShare>()
  for next, next_field in fields {
    // Each total is the sum of its sources, which are all from the owner's fields so far.
    invariant are_summed(owners, saleable) and are_owned(owners, fields[..next])

    // The earlier fields stay paid out, since each source carries its field's name.
    invariant every f in 0..next { is_paid_out(owners, fields[f], shares.value_at(f), saleable) }

    rows = divide_field(next_field, shares.value_at(next), saleable)
    spec before = owners
    credit_all(edit owners, next_field.owners.keys(), rows, saleable)
    proof new_field_is_paid(
      before,
      owners,
      fields[..next],
      next_field,
      shares.value_at(next),
      rows,
      saleable,
    )
    prove every f in 0..next { is_paid_out(owners, fields[f], shares.value_at(f), saleable) } by {
      field_stays_paid(before, owners, next_field, rows, fields[f], shares.value_at(f), saleable)
    }
  }

  owners
}

spec fn can_divide(field: Field, share: FieldShare, saleable: [Text]) -> Bool {
  field.is_sound() and every product in saleable {
    share.wells.values().sum(well => well.delivered(product)) == share.total.delivered(product)
  }
}

spec fn are_summed(owners: Map<Text, OwnerShare>, saleable: [Text]) -> Bool {
  every _, owner in owners { owner.is_summed(saleable) }
}

spec fn are_owned(owners: Map<Text, OwnerShare>, fields: [Field]) -> Bool {
  every name, owner in owners {
    every source in owner.wells { owns_source(name, source, fields) }
  }
}

spec fn credited(owners: Map<Text, OwnerShare>, product: Str) -> Int {
  owners.values().sum(owner => kg_of(owner.products, product))
}

// Returns a row for each of the field's owners, with a source for each well.
fn divide_field(field: Field, share: FieldShare, saleable: [Text]) -> List<List<Source>> {
  proved require can_divide(field, share, saleable) and saleable.all_distinct(name => name)
  claim are_rows_of(result, field, share, saleable)
  claim every product in saleable { divides(result, field, share, product) }
  claim every product in saleable {
    result.sum(row => kg_in(row, product)) == share.total.delivered(product)
  } by {
    rows_add_up(result, field, share, saleable, product)
  }

  tables = saleable.map(product => divide_product(field, share, product))
  rows = List.filled_by(field.owners.size, o => List.filled_by(share.wells.size, w => Source {
    field: field.name,
    well: share.wells.key_at(w),
    products: by_product(saleable, tables.map(table => table[w][o])),
  }))

  prove are_rows_of(rows, field, share, saleable)
  prove every j, product in saleable { is_table_of(tables[j], field, share, product) }
  prove every j, product in saleable { has_cells(rows, tables[j], product) }
  prove every j, product in saleable { divides(rows, field, share, product) } by {
    rows_match_table(rows, tables[j], field, share, product)
  }

  rows
}

// Returns a row for each well, with a column for each owner.
fn divide_product(field: Field, share: FieldShare, product: Str) -> List<List<Kg>> {
  proved require field.is_sound()
  proved require share.wells.values().sum(well => well.delivered(product))
    == share.total.delivered(product)
  claim is_table_of(result, field, share, product)

  wells: List<Kg> = share.wells.map((_, well) => well.product_kg(product))
  prove wells.sum() == share.total.delivered(product)
  divide_among_owners(wells, field.owners.values())
}

spec fn is_table_of(table: [List<Kg>], field: Field, share: FieldShare, product: Str) -> Bool {
  table.size == share.wells.size
    and every w, row in table {
      row.size == field.owners.size and row.sum() == share.wells.value_at(w).delivered(product)
    }
    and every o, percent in field.owners.values() {
      is_near_equity(table.sum(row => row[o]), share.total.delivered(product), percent)
    }
}

spec fn are_rows_of(
  rows: [List<Source>],
  field: Field,
  share: FieldShare,
  saleable: [Text],
) -> Bool {
  rows.size == field.owners.size and every row in rows {
    row.size == share.wells.size and every w, source in row {
      source.field == field.name
        and source.well == share.wells.key_at(w)
        and source.products.keys() == saleable
    }
  }
}

spec fn divides(rows: [List<Source>], field: Field, share: FieldShare, product: Str) -> Bool {
  rows.size == field.owners.size
    and every o, row in rows {
      row.size == share.wells.size
        and is_near_equity(
          kg_in(row, product),
          share.total.delivered(product),
          field.owners.value_at(o),
        )
    }
    and every w in 0..share.wells.size {
      rows.sum(row => kg_at(row, w, product)) == share.wells.value_at(w).delivered(product)
    }
}

spec fn kg_in(sources: [Source], product: Str) -> Int {
  sources.sum(source => kg_of(source.products, product))
}

// Gives each of the named owners their row.
fn credit_all(
  edit owners: Map<Text, OwnerShare>,
  names: [Text],
  rows: [List<Source>],
  saleable: [Text],
) {
  proved require names.size == rows.size and names.all_distinct(name => name)
  proved require are_summed(owners, saleable) and saleable.all_distinct(name => name)
  proved require every row in rows {
    every source in row { source.products.keys() == saleable }
  }

  claim are_summed(owners, saleable) and has_added(old owners, owners, names, rows)
  claim every product in saleable {
    credited(owners, product)
      == credited(old owners, product) + rows.sum(row => kg_in(row, product))
  }

  for o, name in names {
    invariant are_summed(owners, saleable) and has_added(old owners, owners, names[..o], rows[..o])

    credit(edit owners, name, rows[o], saleable)
  }
}

spec fn has_added(
  before: Map<Text, OwnerShare>,
  after: Map<Text, OwnerShare>,
  names: [Text],
  rows: [List<Source>],
) -> Bool {
  names.size == rows.size
    and every o, name in names {
      after.has(name) and identical(sources_of(after, name), sources_of(before, name) + rows[o])
    }
    and every other: Text {
      names.has(other) or identical(after.get(other), before.get(other))
    }
}

spec fn sources_of(owners: Map<Text, OwnerShare>, name: Str) -> [Source] {
  if owners.get(name) is some(owner) { owner.wells } else { [] }
}

fn credit(edit owners: Map<Text, OwnerShare>, name: Str, sources: [Source], saleable: [Text]) {
  proved require are_summed(owners, saleable) and saleable.all_distinct(product => product)
  proved require every source in sources { source.products.keys() == saleable }
  claim are_summed(owners, saleable) and owners.has(name)
  claim identical(sources_of(owners, name), sources_of(old owners, name) + sources)
  claim every other: Text {
    other == name or identical(owners.get(other), (old owners).get(other))
  }

  claim every product in saleable {
    credited(owners, product) == credited(old owners, product) + kg_in(sources, product)
  }

  edit owner = owners.get_or_insert(name, OwnerShare { products: Map(), wells: [] })
  totals: List<Kg> = saleable.map(product => {
    (owner.products.get(product) else 0) + sources.sum(source => source.products[product])
  })

  owner.products = by_product(saleable, totals)
  owner.wells.extend(sources)
}

fn by_product(saleable: [Text], amounts: [Kg]) -> Map<Text, Kg> {
  proved require amounts.size == saleable.size and saleable.all_distinct(name => name)
  claim result.keys() == saleable
  claim every j, product in saleable { kg_of(result, product) == amounts[j] }

  var products = Map<Text, Kg>()
  for next, name in saleable { products[name] = amounts[next] }

  products
}
