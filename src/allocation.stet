// The library's entry: `allocate` takes a period, and says by name who gets what.
part rules

import json { Json }
import ./adjustment { Adjustment, adjustments }
import ./books { exemptions_are_kept, shares_add_up, shortfalls_land_and_are_reported }
import ./books { stock_is_carried }
import ./composition { Component, Percent }
import ./mass { Kg }
import ./owners { pay_owners }
import ./period { Field, Junction, Period, Product }
import ./settle { settle }
import ./stock { Holding, list_closing }
import ./supply { has_supplied, total_read }
import ./traces { LeftOut }

// Kilograms by component name. A component with none is left out.
pub type Masses = Map<Text, Kg>

// `junctions` starts with the terminal, whose outflow is its products. `closing_stock` is the next
// period's opening. In a period with no stock it's none, and so is every `opening` and `closing`.
pub data Allocation is Json {
  junctions: Map<Text, Balance>,
  fields: Map<Text, FieldShare>,
  owners: Map<Text, OwnerShare>,
  adjustments: List<Adjustment>,
  closing_stock: List<Holding>?,
  left_out: List<LeftOut>,
}

// `inflows` is by the name of the junction or field that each came from. Only the terminal
// holds any stock.
pub data Balance is Json {
  inflows: Map<Text, Masses>,
  fuel: Masses,
  outflow: Masses,
  opening: Masses?,
  closing: Masses?,
}

pub data FieldShare { total: Share, wells: Map<Text, Share> }

// What a field or a well produced or had in the line, and where that went. `fuel` is by compressor.
pub data Share is Json {
  produced: Masses,
  fuel: Map<Text, Masses>,
  products: Map<Text, Masses>,
  opening: Masses?,
  closing: Masses?,
}

// An owner's kilograms of each saleable product, in all and from each well of their fields.
pub data OwnerShare is Json { products: Map<Text, Kg>, wells: List<Source> }
pub data Source { field: Text, well: Text, products: Map<Text, Kg> }

pub fn total_kg(masses: Masses) -> Kg { masses.values().sum() }

pub fn Share.product_kg(self, product: Str) -> Kg {
  claim result == @delivered(product)

  total_kg(@products.get(product) else panic("a share lists each of the terminal's products"))
}

// Fails with a Problem if the period makes no sense, or can't be allocated within the rules.
// `opening` is what the line held at the start, and is given just when the terminal has a `stock`.
pub fn allocate(period: Period, opening: [Holding]? = none) -> Allocation {
  // rules.stet spells these out, in the same order.
  claim if succeeds { all_balance(result.junctions, period) }
  claim if succeeds {
    result.fields.size == period.fields.size and every f, field in period.fields {
      share = result.fields.value_at(f)
      result.fields.key_at(f) == field.name
        and share.is_fair(period, field)
        and share.is_traced(period)
        and result.junctions.get(field.flows_to) is some(next)
        and next.receives(share.total.produced, field.name, period.components)
    }
  }

  claim if succeeds {
    is_shared_in_full(result.junctions, result.fields.values(), period)
  }

  claim if succeeds {
    are_paid(result.owners, result.fields, period, period.saleable_products())
  }

  claim if succeeds { has_no_failed_meter(period) }
  claim if succeeds {
    reports_every_product(result.left_out, result.fields.values(), period, opening else [])
      and reports_fuel(result.left_out, period, opening else [])
  }

  claim if succeeds { lands_short_stock(result.junctions, period, opening else []) }
  claim if succeeds {
    (opening is none) == (period.terminal.stock is none)
      and (result.closing_stock is none) == (opening is none)
      and if opening is some(before) and result.closing_stock is some(after) {
        carries_stock(before, after, result.fields, period)
      }
  }

  claim if succeeds { exempt_pay_last(result.fields.values(), period) }
  claim if succeeds {
    lands_within_allowance(result.junctions, period, opening else [])
  }

  // A field with a flowing well is never taken to have supplied nothing.
  claim if succeeds {
    every field in period.fields {
      field.meters.is_empty()
        or field.meters.any(meter => meter.kg > 0)
        or every well in field.wells { not well.is_flowing() }
    }
  }

  books = settle(period, opening)
  junctions = books.balances()
  fields = books.field_shares()
  proof shares_add_up(books, junctions, fields.values())
  proof exemptions_are_kept(books, fields.values())

  closing = list_closing(fields)
  proof stock_is_carried(books, fields, closing)
  proof shortfalls_land_and_are_reported(books, junctions, fields.values())

  owners = pay_owners(period, fields)
  Allocation {
    adjustments: adjustments(period, junctions, fields),
    closing_stock: if opening is none { none } else { closing },
    junctions,
    fields,
    owners,
    left_out: books.left_out,
  }
}
