// Puts names to the ledgers' numbers.
part proofs/books

import ./account { Account }
import ./allocation { Balance, FieldShare, Masses, Share, all_balance, has_only, kg_of, kg_under }
import ./composition { Component }
import ./ledger { Ledger, settle }
import ./mass { Kg }
import ./network { Network }
import ./period { Period }
import ./survey { fuel_reading }

// A sound period, its network, and a ledger for each of its components.
pub type Books { period: read Period, network: Network, ledgers: List<Ledger> }
  claim @period.is_sound() and @network.follows(@period)
  claim @ledgers.size == @period.components.size and every c, ledger in @ledgers {
    ledger.products.size == @period.terminal.products.size
      and ledger.keeps_rules(@network, @period.components[c])
  }

  claim every j, product in @period.terminal.products {
    @ledgers.sum(ledger => ledger.products[j]) == product.kg
  }

  claim every at, node in @network.nodes {
    @ledgers.sum(ledger => ledger.fuel[at]) == fuel_reading(node.site)
  }

pub fn Books.new(period: Period) -> Books {
  claim if succeeds { identical(result.period, period) }

  period.check()
  network = Network(period)
  ledgers = settle(network, period.components, period.terminal.products)
  Books { period, network, ledgers }
}

fn Books.name(self, at: Size) -> Str { @network.nodes[at].site.name() }

pub fn Books.balances(self) -> Map<Text, Balance> {
  claim @shows_balances(result, @network.nodes.size)
  claim all_balance(result, @period) by { balances_keep_rule(self, result) }

  var balances = Map<Text, Balance>()
  for at, node in @network.nodes {
    invariant @shows_balances(balances, at)

    if node.site is not :field(_) { balances[@name(at)] = @balance(at) }
  }

  balances
}

// There's a balance for each node before `end` that isn't a field, and no other.
pub spec fn Books.shows_balances(self, balances: Map<Text, Balance>, end: Size) -> Bool {
  end <= @network.nodes.size
    and every at in 0..end {
      @network.nodes[at].site is :field(_)
        or balances.get(@name(at)) is some(balance) and @is_balance_at(balance, at)
    }
    and every name, _ in balances {
      any at in 0..end {
        @network.nodes[at].site is not :field(_) and @name(at) == name
      }
    }
}

// The balance says what the ledgers do of node `at`.
pub spec fn Books.is_balance_at(self, balance: Balance, at: Size) -> Bool {
  at < @network.nodes.size
    and balance.is_balanced(@period.components)
    and balance.fuel.values().sum() == fuel_reading(@network.nodes[at].site)
    and every name, _ in balance.inflows { @period.has_pipe(name, @name(at)) }
    and every c, component in @period.components {
      kg_of(balance.fuel, component.name) == @ledgers[c].fuel[at]
        and kg_of(balance.outflow, component.name) == @ledgers[c].outflows[at]
        and every inlet in @network.nodes[at].first_inlet..@network.nodes[at].end_inlet {
          kg_under(balance.inflows, @name(inlet), component.name) == @ledgers[c].outflows[inlet]
        }
    }
}

fn Books.balance(self, at: Size) -> Balance {
  proved require at < @network.nodes.size and @network.nodes[at].site is not :field(_)
  claim @is_balance_at(result, at)

  node = @network.nodes[at]
  components = @period.components
  var inflows = Map<Text, Masses>()
  for next in node.first_inlet..node.end_inlet {
    invariant every name, masses in inflows {
      has_only(masses, components) and @period.has_pipe(name, @name(at))
    }

    invariant every later in next..node.end_inlet { not inflows.has(@name(later)) }
    invariant every c, component in components {
      inflows.values().sum(masses => kg_of(masses, component.name))
          == @ledgers[c].outflows[node.first_inlet..next].sum()
        and every inlet in node.first_inlet..next {
          kg_under(inflows, @name(inlet), component.name) == @ledgers[c].outflows[inlet]
        }
    }

    inflows[@name(next)] = by_component(components, @ledgers.map(ledger => ledger.outflows[next]))
  }

  Balance {
    inflows,
    fuel: by_component(components, @ledgers.map(ledger => ledger.fuel[at])),
    outflow: by_component(components, @ledgers.map(ledger => ledger.outflows[at])),
  }
}

pub fn Books.field_share(self, f: Size) -> FieldShare {
  field = @period.fields[f]
  at = @network.field_nodes[f]
  var wells = Map<Text, Share>()
  for w, well in field.wells { wells[well.name] = @share(ledger => ledger.wells[at][w]) }
  FieldShare { total: @share(ledger => ledger.accounts[at]), wells }
}

fn Books.share(self, account_in: fn(Ledger) -> Account) -> Share {
  products = @period.terminal.products
  var share = Share { produced: Map(), fuel: Map(), products: Map() }
  for product in products { share.products[product.name] = Map() }

  for c, component in @period.components {
    account = account_in(@ledgers[c])
    record(edit share.produced, component, account.produced)
    for j, kg in account.products {
      record(edit share.products.get_or_insert(products[j].name, Map()), component, kg)
    }

    for charge in account.fuel {
      if charge.kg == 0 { continue }
      record(edit share.fuel.get_or_insert(@name(charge.compressor), Map()), component, charge.kg)
    }
  }

  share
}

fn by_component(components: [Component], amounts: [Kg]) -> Masses {
  proved require amounts.size == components.size
  proved require components.all_distinct(component => component.name)
  claim has_only(result, components) and result.values().sum() == amounts.sum()
  claim every c, component in components { kg_of(result, component.name) == amounts[c] }

  var masses = Masses()
  for next, kg in amounts {
    invariant has_only(masses, components) and masses.values().sum() == amounts[..next].sum()
    invariant every c, component in components {
      kg_of(masses, component.name) == if c < next { amounts[c] } else { 0 }
    }

    record(edit masses, components[next], kg)
  }

  masses
}

fn record(edit masses: Masses, component: Component, kg: Kg) {
  if kg > 0 { masses.get_or_insert(component.name, 0) += kg }
}
