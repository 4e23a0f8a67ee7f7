// Shows that crediting one field pays it out, and leaves the other fields as they were.
part of owners

proof fn rows_add_up(
  rows: [List<Source>],
  field: Field,
  share: FieldShare,
  saleable: [Text],
  product: Text,
) {
  require can_divide(field, share, saleable) and saleable.has(product)
  require divides(rows, field, share, product)
  claim rows.sum(row => kg_in(row, product)) == share.total.delivered(product)

  wells = share.wells.values()
  sum_by_rows_or_columns(
    rows,
    range_list(0, wells.size),
    (row, w) => kg_at(row, w, product),
    row => kg_in(row, product),
    w => rows.sum(row => kg_at(row, w, product)),
  )
}

spec fn has_cells(rows: [List<Source>], table: [List<Kg>], product: Str) -> Bool {
  every o, row in rows {
    row.size == table.size and every w, source in row {
      o < table[w].size and kg_of(source.products, product) == table[w][o]
    }
  }
}

proof fn rows_match_table(
  rows: [List<Source>],
  table: [List<Kg>],
  field: Field,
  share: FieldShare,
  product: Text,
) {
  require is_table_of(table, field, share, product) and rows.size == field.owners.size
  require has_cells(rows, table, product)
  claim divides(rows, field, share, product)

  prove every o, row in rows { kg_in(row, product) == table.sum(well => well[o]) }
}

proof fn new_field_is_paid(
  before: Map<Text, OwnerShare>,
  after: Map<Text, OwnerShare>,
  earlier: [Field],
  field: Field,
  share: FieldShare,
  rows: [List<Source>],
  saleable: [Text],
) {
  require are_owned(before, earlier) and every other in earlier { other.name != field.name }
  require has_added(before, after, field.owners.keys(), rows)
  require are_rows_of(rows, field, share, saleable)
  require every product in saleable { divides(rows, field, share, product) }
  claim are_owned(after, earlier + [field]) and is_paid_out(after, field, share, saleable)

  prove every o, name in field.owners.keys() {
    identical(sources_from(after, name, field.name), rows[o])
  } by {
    prove every source in sources_of(before, name) { source.field != field.name }
    prove identical(rows[o].filter(source => source.field == field.name), rows[o])
  }
}

proof fn field_stays_paid(
  before: Map<Text, OwnerShare>,
  after: Map<Text, OwnerShare>,
  added: Field,
  rows: [List<Source>],
  field: Field,
  share: FieldShare,
  saleable: [Text],
) {
  require is_paid_out(before, field, share, saleable) and added.name != field.name
  require has_added(before, after, added.owners.keys(), rows)
  require every row in rows {
    every source in row { source.field == added.name }
  }

  claim is_paid_out(after, field, share, saleable)

  prove every name in field.owners.keys() {
    identical(sources_from(after, name, field.name), sources_from(before, name, field.name))
  }
}

proof fn traced_share_divides(period: Period, field: Field, share: FieldShare, saleable: [Text]) {
  require field.is_sound() and share.is_traced(period)
  require every name in saleable {
    any product in period.terminal.products { product.name == name }
  }

  claim can_divide(field, share, saleable)
}
