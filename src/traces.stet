// The rule for a component that an analysis shows, but that no field upstream supplied. Ashore, the
// opening stock makes up what it can. If the rest is a trace, it's left out of the reading and
// reported. Otherwise the period is refused.
//
// Each reading is split first, and `check_origins` refuses afterward, since a refusal is about one
// component in all the products together.
part proofs/traces

import json { Json }
import ./allocation { held_in_all, is_in_stock, lands_if_short, reports_fuel, reports_product }
import ./allocation { shown_ashore, was_supplied }
import ./composition { Component, Composition }
import ./evidence { Evidence, has_suppliers }
import ./ledger { Ledger }
import ./mass { Kg, Weight, apportion, draw }
import ./network { Network, upstream_by_name }
import ./period { Period }
import ./problem { Fault, Problem }
import ./stock { Holding, Opening }
import ./supply { has_supplied }

// A product or a compressor's fuel, by component. `kept` is what's allocated, and adds up to the
// whole reading. `left_out` is what its analysis showed, but had nowhere to come from.
pub data Split { kept: List<Kg>, left_out: List<Kg> }

pub fn Split.whole(take kept: List<Kg>) -> Split {
  Split { left_out: List.filled(kept.size, 0), kept }
}

// Where a reading gets one component. A short stock has only so many kilograms for this reading.
type Origin = field | ample_stock | short_stock(Kg) | nowhere

fn Origin.is_ample(self) -> Bool { self is :field | :ample_stock }

// How much there is for a reading whose analysis shows so much.
fn Origin.provides(self, shown: Kg) -> Kg {
  match self {
    :field | :ample_stock => shown
    :short_stock(kg) => min(kg, shown)
    :nowhere => 0
  }
}

// The stock is past every compressor, so fuel can only come from the fields behind it.
pub fn split_analyzed_fuel(
  kg: Kg,
  composition: Composition,
  components: [Component],
  is_supplied: [Bool],
) -> Split {
  proved require is_supplied.size == components.size
  claim result.adds_up_to(kg, components)
  claim every c, supplied in is_supplied {
    supplied or result.accounts_for(composition.split(kg, components), c)
  }

  origins = is_supplied.map(supplied => if supplied { Origin.field } else { Origin.nowhere })
  split_reading(kg, composition, components, origins)
}

// `is_supplied` is by component, and the result is by product.
pub fn split_products(period: Period, opening: Opening, is_supplied: [Bool]) -> List<Split> {
  proved require is_supplied.size == period.components.size
  claim are_product_splits(result, period, opening.holdings, is_supplied)
  claim can_split_products(period)

  (components, products) = (period.components[..], period.terminal.products[..])
  stated = products.map(product => product.composition.split(product.kg, components))
  origins = List.filled_by(components.size, c => {
    origins_ashore(
      stated.map(parts => parts[c]),
      is_supplied[c],
      opening.total_kg(components[c].name),
    )
  })

  splits = List.filled_by(products.size, j => {
    own = origins.map(by_product => by_product[j])
    split_reading(products[j].kg, products[j].composition, components, own)
  })

  proof splits_use_origins(splits, stated, origins, period, opening.holdings, is_supplied)
  splits
}

// Where each product gets one component. A stock that's too short for them all is divided by what
// each shows.
fn origins_ashore(take shown: List<Kg>, is_supplied: Bool, opening_kg: Kg) -> List<Origin> {
  claim are_origins_of(result, old shown, is_supplied, opening_kg)

  if is_supplied { return List.filled(shown.size, :field) }
  if opening_kg == 0 { return List.filled(shown.size, :nowhere) }
  if opening_kg >= shown.sum() { return List.filled(shown.size, :ample_stock) }
  draw(edit shown, opening_kg, :first_listed).map(kg => Origin.short_stock(kg))
}

// A scarce component gets just what there is of it, and the ample ones divide the rest of the
// reading.
fn split_reading(
  kg: Kg,
  composition: Composition,
  components: [Component],
  origins: [Origin],
) -> Split {
  proved require origins.size == components.size
  claim result.adds_up_to(kg, components)
  claim every c, origin in origins {
    result.draws_on(origin, composition.split(kg, components), c)
  }

  stated = composition.split(kg, components)
  scarce: List<Kg> =
    List.filled_by(stated.size, c => if origins[c].is_ample() { 0 } else { stated[c] })
  if scarce.sum() == 0 { return Split.whole(stated) }

  from_stock: List<Kg> = List.filled_by(stated.size, c => origins[c].provides(scarce[c]))
  missing: List<Kg> = List.filled_by(stated.size, c => scarce[c] - from_stock[c])
  weights: List<Weight> = List.filled_by(stated.size, c => {
    if origins[c].is_ample() { composition.exact_weight(components[c]) } else { 0 }
  })

  // A reading that can't lose what's missing keeps it, and `check_origins` then refuses the period.
  can_leave_out = is_trace(missing.sum(), kg) and weights.any(weight => weight > 0)
  if not can_leave_out { return Split.whole(stated) }

  rest = apportion(kg - from_stock.sum(), weights, :first_listed)
  Split { kept: List.filled_by(stated.size, c => from_stock[c] + rest[c]), left_out: missing }
}

fn is_trace(missing_kg: Kg, reading_kg: Kg) -> Bool { missing_kg <= reading_kg.ceil_div(1000) }

// Refuses a period whose products or fuel kept more of one component than there is. That happens if
// it was more than a trace, or if making up another's trace scaled it past its stock.
pub fn check_origins(network: Network, evidence: Evidence) {
  proved require evidence.is_about(network)
  claim succeeds == has_origins(evidence)

  (name, line) = (evidence.component.name, evidence.line())
  if not evidence.is_supplied[0] and line.landed > line.opening {
    fault: Fault = if line.opening == 0 {
      :unsupplied(name, line.landed)
    } else {
      :short_stock(name, line.landed, line.opening)
    }

    fail Problem { place: network.nodes[0].site.place(), fault }
  }

  for at, kg in evidence.fuel {
    if kg > 0 and not evidence.is_supplied[at] {
      fail Problem { place: network.nodes[at].site.place(), fault: :unsupplied(name, kg) }
    }
  }
}

// `site` names the terminal, or for fuel, which has no `product`, the junction that burned it.
pub data LeftOut is Json { site: Text, product: Text?, component: Text, kg: Kg }

// `products` is in the period's order, and `fuel` is by node.
pub fn list_left_out(
  period: Period,
  network: Network,
  products: [Split],
  fuel: [Split],
) -> List<LeftOut> {
  proved require network.follows(period) and fuel.size == network.nodes.size
  proved require products.size == period.terminal.products.size
  claim lists_all(result, period, network, products, fuel)

  var lines = List<LeftOut>()
  for j, product in period.terminal.products {
    lines.append(products[j].lines(period.terminal.name, product.name, period.components))
  }

  for j, junction in period.junctions {
    lines.append(fuel[network.junction_nodes[j]].lines(junction.name, none, period.components))
  }

  lines
}

fn Split.lines(self, site: Str, product: Str?, components: [Component]) -> List<LeftOut> {
  claim @is_listed(result, site, product, components)

  var lines = List<LeftOut>()
  for c, kg in @left_out {
    if kg > 0 {
      lines.push(LeftOut { site, product, component: components[c].name, kg })
    }
  }

  lines
}
