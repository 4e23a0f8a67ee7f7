// What a split says, and why listing what the splits left out reports all that the rule asks for.
part of traces

pub spec fn Split.adds_up_to(self, kg: Int, components: [Component]) -> Bool {
  @kept.size == @left_out.size == components.size and @kept.sum() == kg
}

// All that the analysis showed of component number `c` was either kept or left out.
pub spec fn Split.accounts_for(self, stated: [Kg], c: Int) -> Bool {
  (@kept.get(c) else 0) + (@left_out.get(c) else 0) == (stated.get(c) else 0)
}

// If component number `c` is scarce, the split keeps at least what there is of it.
spec fn Split.draws_on(self, origin: Origin, stated: [Kg], c: Int) -> Bool {
  origin.is_ample()
    or @accounts_for(stated, c) and (@kept.get(c) else 0) >= origin.provides(stated.get(c) else 0)
}

// The origins are ample if a field or the stock covers the products, and otherwise provide the
// whole stock.
spec fn are_origins_of(origins: [Origin], shown: [Kg], is_supplied: Bool, opening_kg: Int) -> Bool {
  origins.size == shown.size
    and every origin in origins {
      origin.is_ample() == (is_supplied or 0 < opening_kg and shown.sum() <= opening_kg)
    }
    and (is_supplied
      or shown.sum() <= opening_kg
      or range_list(0, shown.size).sum(j => origins[j].provides(shown[j])) == opening_kg)
}

// A proof only knows what the products show once their analyses have been split without a panic.
pub spec fn can_split_products(period: Period) -> Bool {
  every product in period.terminal.products {
    product.composition.split(product.kg, period.components) returns _
  }
}

pub spec fn are_product_splits(
  splits: [Split],
  period: Period,
  opening: [Holding],
  is_supplied: [Bool],
) -> Bool {
  splits.size == period.terminal.products.size
    and is_supplied.size == period.components.size
    and every j, product in period.terminal.products {
      splits[j].adds_up_to(product.kg, period.components)
    }
    and every c in 0..period.components.size {
      is_supplied[c] or lands_if_short(period, opening, c, splits.sum(split => split.kept[c]))
    }
    and every j, product in period.terminal.products {
      every c, component in period.components {
        is_supplied[c]
          or is_in_stock(period, c, held_in_all(opening, component.name))
          or splits[j].accounts_for(product.composition.split(product.kg, period.components), c)
      }
    }
}

// `splits` and `stated` are by product, and `origins` by component.
proof fn splits_use_origins(
  splits: [Split],
  stated: [List<Kg>],
  origins: [List<Origin>],
  period: Period,
  opening: [Holding],
  is_supplied: [Bool],
) {
  require can_split_products(period)
  require splits.size == stated.size == period.terminal.products.size
  require origins.size == is_supplied.size == period.components.size
  require every j, product in period.terminal.products {
    stated[j] == product.composition.split(product.kg, period.components)
      and splits[j].adds_up_to(product.kg, period.components)
  }

  require every c, component in period.components {
    are_origins_of(
      origins[c],
      stated.map(parts => parts[c]),
      is_supplied[c],
      held_in_all(opening, component.name),
    ) and every j, split in splits { split.draws_on(origins[c][j], stated[j], c) }
  }

  claim are_product_splits(splits, period, opening, is_supplied)

  prove every c in 0..origins.size { stated.sum(parts => parts[c]) == shown_ashore(period, c) }
  prove every c, component in period.components {
    is_supplied[c] or lands_if_short(period, opening, c, splits.sum(split => split.kept[c]))
  } by {
    prove is_supplied[c]
      or shown_ashore(period, c) <= held_in_all(opening, component.name)
      or range_list(0, splits.size).sum(j => origins[c][j].provides(stated[j][c]))
        <= splits.sum(split => split.kept[c])
  }
}

// All that landed was supplied or in stock, and all that was burned was supplied.
pub spec fn has_origins(evidence: Evidence) -> Bool {
  evidence.is_supplied.size == evidence.fuel.size > 0
    and (evidence.is_supplied[0]
      or evidence.products.sum() <= evidence.opening.sum(held => held.sum()))
    and every at, kg in evidence.fuel { kg == 0 or evidence.is_supplied[at] }
}

pub spec fn Split.is_listed(
  self,
  lines: [LeftOut],
  site: Str,
  product: Str?,
  components: [Component],
) -> Bool {
  every c, kg in @left_out {
    kg == 0
      or c < components.size and any line in lines {
        line.site == site
          and line.product == product
          and line.component == components[c].name
          and line.kg == kg
      }
  }
}

pub spec fn lists_all(
  lines: [LeftOut],
  period: Period,
  network: Network,
  products: [Split],
  fuel: [Split],
) -> Bool {
  products.size == period.terminal.products.size
    and network.junction_nodes.size == period.junctions.size
    and every j, product in period.terminal.products {
      products[j].is_listed(lines, period.terminal.name, product.name, period.components)
    }
    and every j, junction in period.junctions {
      fuel.get(network.junction_nodes[j]) is some(split)
        and split.is_listed(lines, junction.name, none, period.components)
    }
}

// The list has all that's missing from the ledgers of any product or fuel with an analysis.
pub spec fn reports_left_out(
  lines: [LeftOut],
  period: Period,
  opening: [Holding],
  ledgers: [Ledger],
) -> Bool {
  opaque

  reports_fuel(lines, period, opening) and every j, product in period.terminal.products {
    reports_product(lines, period, opening, product, landed_in(ledgers, j))
  }
}

pub spec fn landed_in(ledgers: [Ledger], product: Int) -> [Int] {
  ledgers.map(ledger => ledger.products.get(product) else 0)
}

// Where a component counts as supplied, a field on that route supplied it.
pub proof fn supplied_by_name(evidence: Evidence, network: Network, period: Period, at: Size) {
  require network.follows(period)
    and has_suppliers(evidence.is_supplied, network, evidence.component)
  require at < network.nodes.size and network.nodes[at].site is not :field(_)
  claim not evidence.is_supplied[at] or was_supplied(period, network.name(at), evidence.component)

  upstream_by_name(network, period, at)
  if evidence.is_supplied[at] {
    finds_supplier(evidence.is_supplied, network, period, evidence.component, at, at)
  }
}

// Follows the supplied inlets outward from `from`, which passes through `at`, until it finds a
// field.
proof fn finds_supplier(
  is_supplied: [Bool],
  network: Network,
  period: Period,
  component: Component,
  from: Size,
  at: Size,
) {
  require network.follows(period) and has_suppliers(is_supplied, network, component)
  require from < network.nodes.size and is_supplied[from] and network.passes_through(from, at)
  claim any f, field in period.fields {
    network.passes_through(network.field_nodes[f], at) and has_supplied(field, component)
  }

  decreases network.nodes.size - from

  node = network.nodes[from]
  if is_supplied[node.first_inlet..node.end_inlet].find(true) is some(offset) {
    finds_supplier(is_supplied, network, period, component, node.first_inlet + offset, at)
  }
}
