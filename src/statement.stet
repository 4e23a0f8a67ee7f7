// An allocation as tables for people to read. The components are added together.
import json
import unicode { Align }
import ./allocation { Allocation, Masses, Share, total_kg }
import ./period { Period }

type Row = List<Text>

pub fn statement(period: Period, allocation: Allocation) -> Text {
  var tables: List<Text> = [
    owner_table(period, allocation),
    field_table(period, allocation),
    junction_table(period, allocation),
    adjustment_table(allocation),
  ]
  if not allocation.left_out.is_empty() { tables.push(left_out_lines(allocation)) }
  tables.join("\n")
}

fn owner_table(period: Period, allocation: Allocation) -> Text {
  var rows: List<Row> = [row(["Owner"]) + period.saleable_products()]
  for name, owner in allocation.owners {
    rows.push(row([name]) + numbers(owner.products.values()))
    for source in owner.wells {
      rows.push(row(["  {source.field} / {source.well}"]) + numbers(source.products.values()))
    }
  }

  lay_out(rows)
}

fn field_table(period: Period, allocation: Allocation) -> Text {
  products = period.terminal.products.map(product => Text(product.name))
  var rows: List<Row> = [row(["Field", "produced", "fuel"]) + products + stock_titles(period)]
  for name, field in allocation.fields {
    rows.push(share_row(name, field.total))
    for well, share in field.wells { rows.push(share_row("  {well}", share)) }
  }

  lay_out(rows)
}

fn share_row(name: Str, share: Share) -> Row {
  row([name])
    + numbers([total_kg(share.produced), share.fuel.values().sum(total_kg)])
    + numbers(share.products.values().map(total_kg))
    + stock_cells(share.opening, share.closing)
}

fn stock_titles(period: Period) -> Row {
  if period.terminal.stock is none { [] } else { row(["opening", "closing"]) }
}

fn stock_cells(opening: Masses?, closing: Masses?) -> Row {
  numbers([total_kg(opening else return []), total_kg(closing else return [])])
}

fn junction_table(period: Period, allocation: Allocation) -> Text {
  var rows: List<Row> = [row(["Junction", "in", "fuel", "out"]) + stock_titles(period)]
  for name, balance in allocation.junctions {
    inflow = balance.inflows.values().sum(total_kg)
    flows = numbers([inflow, total_kg(balance.fuel), total_kg(balance.outflow)])
    rows.push(row([name]) + flows + stock_cells(balance.opening, balance.closing))
  }

  lay_out(rows)
}

fn adjustment_table(allocation: Allocation) -> Text {
  var rows: List<Row> = [row(["Measurement", "measured", "uncertainty", "allocated", "change"])]
  for line in allocation.adjustments {
    name = if line.well is some(well) { "{line.site} / {well}" } else { line.site }
    var cells = row(["{name} ({line.kind.title})"])
      + numbers([line.measured_kg, line.uncertainty_kg, line.allocated_kg])
    cells.push(line.change_kg().with_commas())
    if line.suspect { cells.push("suspect") }
    rows.push(cells)
  }

  lay_out(rows)
}

// They're laid out as a table, which keeps a name's control characters from the terminal.
fn left_out_lines(allocation: Allocation) -> Text {
  lay_out(allocation.left_out.map(line => {
    reading = line.product.map(json.quote) else "the fuel at {json.quote(line.site)}"
    row(["Left out of {reading}: {line.kg.with_commas()} kg of {json.quote(line.component)}"])
  }))
}

fn row(cells: [Str]) -> Row { cells.map(cell => Text(cell)) }

fn numbers(masses: [Size]) -> Row { masses.map(kg => kg.with_commas()) }

fn lay_out(rows: [Row]) -> Text {
  alignments =
    List.filled_by(rows[0].size, column => if column == 0 { Align.left } else { Align.right })
  unicode.format_table(rows, alignments)
}
