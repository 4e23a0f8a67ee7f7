// Puts names to the ledgers' numbers.
part proofs/books, proofs/exemption, proofs/stock, proofs/totals

import ./account { Account }
import ./allocation { Balance, FieldShare, Masses, Share, add_up_to, all_balance, carries_stock }
import ./allocation { exempt_pay_last, has_only, held_by, is_known, is_shared_in_full, is_stock_of }
import ./allocation { kg_held, kg_of, kg_under, lands_short_stock, names_are_known }
import ./allocation { payers_are_used_up, reports_every_product }
import ./composition { Component }
import ./fuel { Charge, charged_by, is_burned_by, shares_route }
import ./ledger { Ledger, honors_exemptions }
import ./mass { Kg }
import ./network { Network, route_by_name, upstream_by_name }
import ./period { Field, Period }
import ./settle { are_settled }
import ./stock { Holding, Opening, is_from, is_list_of }
import ./survey { fuel_reading }
import ./traces { LeftOut, landed_in, reports_left_out }

// A period that has been settled, with a ledger for each of its components.
pub type Books {
  pub readonly period: read Period,
  pub readonly opening: Opening,
  network: Network,
  pub readonly ledgers: List<Ledger>,
  pub readonly left_out: List<LeftOut>,
}
  claim are_settled(@ledgers, @period, @opening, @network)
  claim reports_left_out(@left_out, @period, @opening.holdings, @ledgers)

pub fn Books.new(
  period: Period,
  take opening: Opening,
  take network: Network,
  take ledgers: List<Ledger>,
  take left_out: List<LeftOut>,
) -> Books {
  proved require are_settled(ledgers, period, opening, network)
  proved require reports_left_out(left_out, period, opening.holdings, ledgers)
  claim identical(result.period, period) and result.opening.holdings == opening.holdings

  Books { period, opening, network, ledgers, left_out }
}

fn Books.name(self, at: Size) -> Str { @network.nodes[at].site.name() }

pub fn Books.balances(self) -> Map<Text, Balance> {
  claim @shows_balances(result, @network.nodes.size)
  claim all_balance(result, @period) by { balances_keep_rule(self, result) }

  var balances = Map<Text, Balance>()
  for at, node in @network.nodes {
    invariant @shows_balances(balances, at)

    match node.site {
      :terminal(_) => balances[@name(at)] = @terminal_balance()
      :junction(_) => balances[@name(at)] = @junction_balance(at)
      :field(_) => {}
    }
  }

  balances
}

// There's a balance for each node before `end` that isn't a field, and no other.
pub spec fn Books.shows_balances(self, balances: Map<Text, Balance>, end: Size) -> Bool {
  end <= @network.nodes.size
    and every at in 0..end {
      @network.nodes[at].site is :field(_)
        or balances.get(@name(at)) is some(balance) and @is_balance_at(balance, at)
    }
    and every name, _ in balances {
      any at in 0..end {
        @network.nodes[at].site is not :field(_) and @name(at) == name
      }
    }
}

// The balance says what the ledgers do of node `at`.
pub spec fn Books.is_balance_at(self, balance: Balance, at: Size) -> Bool {
  at < @network.nodes.size
    and balance.is_balanced(@period)
    and balance.fuel.values().sum() == fuel_reading(@network.nodes[at].site)
    and every name, _ in balance.inflows { @period.has_pipe(name, @name(at)) }
    and every c, component in @period.components {
      kg_of(balance.fuel, component.name) == @ledgers[c].fuel[at]
        and if at == 0 {
          kg_of(balance.outflow, component.name) == @ledgers[c].products.sum()
            and kg_held(balance.opening, component.name) == @ledgers[c].opening
            and kg_held(balance.closing, component.name) == @ledgers[c].closing
        } else {
          kg_of(balance.outflow, component.name) == @ledgers[c].outflows[at]
            and kg_held(balance.opening, component.name) == 0
            and kg_held(balance.closing, component.name) == 0
        }
        and every inlet in @network.nodes[at].first_inlet..@network.nodes[at].end_inlet {
          kg_under(balance.inflows, @name(inlet), component.name) == @ledgers[c].outflows[inlet]
        }
    }
}

// The terminal holds the stock, and what leaves it is the products, and not what arrived there.
fn Books.terminal_balance(self) -> Balance {
  claim @is_balance_at(result, 0)

  Balance {
    inflows: @inflows(0),
    fuel: by_component(@period.components, @ledgers.map(ledger => ledger.fuel[0])),
    outflow: by_component(@period.components, @ledgers.map(ledger => ledger.products.sum())),
    opening: @stock(@ledgers.map(ledger => ledger.opening)),
    closing: @stock(@ledgers.map(ledger => ledger.closing)),
  }
}

fn Books.junction_balance(self, at: Size) -> Balance {
  proved require 0 < at < @network.nodes.size and @network.nodes[at].site is not :field(_)
  claim @is_balance_at(result, at)

  no_stock = @stock(List.filled(@ledgers.size, 0))
  Balance {
    inflows: @inflows(at),
    fuel: by_component(@period.components, @ledgers.map(ledger => ledger.fuel[at])),
    outflow: by_component(@period.components, @ledgers.map(ledger => ledger.outflows[at])),
    opening: no_stock,
    closing: no_stock,
  }
}

// What flows into node `at`, by the name of each inlet.
fn Books.inflows(self, at: Size) -> Map<Text, Masses> {
  proved require at < @network.nodes.size
  claim @shows_inflows(result, at, @network.nodes[at].end_inlet)

  node = @network.nodes[at]
  components = @period.components
  var inflows = Map<Text, Masses>()
  for next in node.first_inlet..node.end_inlet {
    invariant @shows_inflows(inflows, at, next)
    invariant every later in next..node.end_inlet { not inflows.has(@name(later)) }

    inflows[@name(next)] = by_component(components, @ledgers.map(ledger => ledger.outflows[next]))
  }

  inflows
}

// It covers the inlets of node `at` that come before node `end`.
spec fn Books.shows_inflows(self, inflows: Map<Text, Masses>, at: Size, end: Size) -> Bool {
  node = @network.nodes.get(at) else return false
  node.first_inlet <= end <= node.end_inlet
    and every name, masses in inflows {
      has_only(masses, @period.components) and @period.has_pipe(name, @name(at))
    }
    and every c, component in @period.components {
      inflows.values().sum(masses => kg_of(masses, component.name))
          == @ledgers[c].outflows[node.first_inlet..end].sum()
        and every inlet in node.first_inlet..end {
          kg_under(inflows, @name(inlet), component.name) == @ledgers[c].outflows[inlet]
        }
    }
}

fn Books.stock(self, amounts: [Kg]) -> Masses? {
  proved require amounts.size == @period.components.size
  proved require @period.terminal.stock is not none or every kg in amounts { kg == 0 }
  claim is_stock_of(result, @period)
  claim every c, component in @period.components { kg_held(result, component.name) == amounts[c] }

  if @period.terminal.stock is none { none } else { by_component(@period.components, amounts) }
}

pub fn Books.field_shares(self) -> Map<Text, FieldShare> {
  claim result.size == @period.fields.size and every f, field in @period.fields {
    result.key_at(f) == field.name and @is_share_of(result.value_at(f), f)
  }

  var shares = Map<Text, FieldShare>()
  for next, next_field in @period.fields {
    invariant shares.size == next and every f in 0..next {
      shares.key_at(f) == @period.fields[f].name and @is_share_of(shares.value_at(f), f)
    }

    proof field_names_differ(self)
    shares[next_field.name] = @field_share(next)
  }

  shares
}

// The share says what the ledgers do of the period's field number `f`, and of each of its wells.
pub spec fn Books.is_share_of(self, share: FieldShare, f: Size) -> Bool {
  f < @period.fields.size
    and share.is_fair(@period, @period.fields[f])
    and @shows(share.total, @field_accounts(f))
    and share.wells.size == @period.fields[f].wells.size
    and every w in 0..share.wells.size { @shows(share.wells.value_at(w), @well_accounts(f, w)) }
}

fn Books.field_share(self, f: Size) -> FieldShare {
  proved require f < @period.fields.size
  claim @is_share_of(result, f)

  field = @period.fields[f]
  var wells = Map<Text, Share>()
  for next, well in field.wells {
    invariant wells.size == next and every w in 0..next {
      wells.key_at(w) == field.wells[w].name
        and wells.value_at(w).is_whole(@period, field)
        and @shows(wells.value_at(w), @well_accounts(f, w))
        and (field.wells[w].hours_open > 0 or wells.value_at(w).produced.values().sum() == 0)
    }

    proof well_accounts_fit(self, f, next)
    share = @share(field, @well_accounts(f, next))
    proof closed_well_is_empty(self, share, f, next)
    wells[well.name] = share
  }

  proof field_accounts_fit(self, f)
  FieldShare { total: @share(field, @field_accounts(f)), wells }
}

// An account for each component.
fn Books.field_accounts(self, f: Size) -> List<Account> {
  require f < @period.fields.size
  claim result.size == @ledgers.size
  claim every c, account in result { account == @ledgers[c].accounts[@network.field_nodes[f]] }

  @ledgers.map(ledger => ledger.accounts[@network.field_nodes[f]])
}

fn Books.well_accounts(self, f: Size, w: Size) -> List<Account> {
  require f < @period.fields.size and w < @period.fields[f].wells.size
  claim result.size == @ledgers.size
  claim every c, account in result { account == @ledgers[c].wells[@network.field_nodes[f]][w] }

  @ledgers.map(ledger => ledger.wells[@network.field_nodes[f]][w])
}

// There's a whole account for each component, whose charges are all on the field's route.
spec fn Books.can_name(self, field: Field, accounts: [Account]) -> Bool {
  accounts.size == @period.components.size and every account in accounts {
    account.is_whole()
      and account.products.size == @period.terminal.products.size
      and (@period.terminal.stock is not none or account.opening == 0 and account.closing == 0)
      and every charge in account.fuel { @can_charge(field, charge) }
  }
}

spec fn Books.can_charge(self, field: Field, charge: Charge) -> Bool {
  charge.kg == 0
    or charge.compressor < @network.nodes.size
      and @period.is_on_route(field, @name(charge.compressor))
}

// The share has each kilogram of the accounts, under the names of its component and of its product
// or compressor.
pub spec fn Books.shows(self, share: Share, accounts: [Account]) -> Bool {
  opaque

  accounts.size == @period.components.size
    and share.produced.values().sum() == accounts.sum(account => account.produced)
    and every c, component in @period.components {
      kg_of(share.produced, component.name) == accounts[c].produced
        and share.burned(component.name) == accounts[c].burned()
        and kg_held(share.opening, component.name) == accounts[c].opening
        and kg_held(share.closing, component.name) == accounts[c].closing
    }
    and @shows_fuel(share.fuel, accounts)
    and @shows_products(share.products, accounts, @period.terminal.products.size)
}

spec fn Books.shows_fuel(self, fuel: Map<Text, Masses>, accounts: [Account]) -> Bool {
  accounts.size == @period.components.size and every c, component in @period.components {
    every at in 0..@network.nodes.size {
      kg_under(fuel, @name(at), component.name) == charged_by(accounts[c].fuel, at)
    }
  }
}

// It covers the first `count` products.
spec fn Books.shows_products(
  self,
  products: Map<Text, Masses>,
  accounts: [Account],
  count: Int,
) -> Bool {
  accounts.size == @period.components.size
    and count <= @period.terminal.products.size
    and every account in accounts { count <= account.products.size }
    and every j in 0..count {
      products.get(@period.terminal.products[j].name) is some(masses)
        and masses.values().sum() == accounts.sum(account => account.products[j])
        and every c, component in @period.components {
          kg_of(masses, component.name) == accounts[c].products[j]
        }
    }
}

fn Books.share(self, field: Field, accounts: [Account]) -> Share {
  proved require @can_name(field, accounts)
  claim result.is_whole(@period, field) and @shows(result, accounts)

  Share {
    produced: by_component(@period.components, accounts.map(account => account.produced)),
    fuel: @by_compressor(field, accounts),
    products: @by_product(accounts),
    opening: @stock(accounts.map(account => account.opening)),
    closing: @stock(accounts.map(account => account.closing)),
  }
}

fn Books.by_product(self, accounts: [Account]) -> Map<Text, Masses> {
  proved require accounts.size == @period.components.size
  proved require every account in accounts {
    account.products.size == @period.terminal.products.size
  }

  claim result.size == @period.terminal.products.size
  claim @shows_products(result, accounts, result.size)
  claim every _, masses in result { has_only(masses, @period.components) }
  claim every c, component in @period.components {
    result.values().sum(masses => kg_of(masses, component.name)) == accounts[c].products.sum()
  }

  var table = Map<Text, Masses>()
  for j, product in @period.terminal.products {
    invariant table.size == j and @shows_products(table, accounts, j)
    invariant every later in @period.terminal.products[j..] { not table.has(later.name) }
    invariant every c, component in @period.components {
      table.values().sum(masses => kg_of(masses, component.name)) == accounts[c].products[..j].sum()
    }

    table[product.name] =
      by_component(@period.components, accounts.map(account => account.products[j]))
  }

  table
}

fn Books.by_compressor(self, field: Field, accounts: [Account]) -> Map<Text, Masses> {
  proved require @can_name(field, accounts)
  claim @is_on_route(result, field) and @shows_fuel(result, accounts)
  claim every c, component in @period.components {
    result.values().sum(masses => kg_of(masses, component.name))
      == accounts[c].fuel.sum(charge => charge.kg)
  }

  var table = Map<Text, Masses>()
  for next, account in accounts {
    invariant every c, component in @period.components {
      table.values().sum(masses => kg_of(masses, component.name))
        == if c < next { accounts[c].fuel.sum(charge => charge.kg) } else { 0 }
    }

    invariant every c, component in @period.components {
      every at in 0..@network.nodes.size {
        kg_under(table, @name(at), component.name)
          == if c < next { charged_by(accounts[c].fuel, at) } else { 0 }
      }
    }

    @add_charges(edit table, field, next, account.fuel)
  }

  table
}

spec fn Books.is_on_route(self, fuel: Map<Text, Masses>, field: Field) -> Bool {
  every name, masses in fuel {
    @period.is_on_route(field, name) and has_only(masses, @period.components)
  }
}

// Adds the charges for component number `of`.
fn Books.add_charges(
  self,
  edit fuel: Map<Text, Masses>,
  field: Field,
  of: Size,
  charges: [Charge],
) {
  proved require of < @period.components.size and @is_on_route(fuel, field)
  proved require every charge in charges { @can_charge(field, charge) }
  claim @is_on_route(fuel, field) and @has_added(old fuel, fuel, of, charges)

  for done, charge in charges {
    invariant @is_on_route(fuel, field) and @has_added(old fuel, fuel, of, charges[..done])

    if charge.kg == 0 { continue }
    prove @period.is_on_route(field, @name(charge.compressor))
    prove every at in 0..@network.nodes.size {
      (@name(at) == @name(charge.compressor)) == (at == charge.compressor)
    }

    prove every c, component in @period.components {
      (component.name == @period.components[of].name) == (c == of)
    }

    add_under(edit fuel, @name(charge.compressor), @period.components[of].name, charge.kg)
  }
}

spec fn Books.has_added(
  self,
  before: Map<Text, Masses>,
  after: Map<Text, Masses>,
  of: Size,
  charges: [Charge],
) -> Bool {
  every c, component in @period.components {
    after.values().sum(masses => kg_of(masses, component.name))
        == before.values().sum(masses => kg_of(masses, component.name))
          + if c == of { charges.sum(charge => charge.kg) } else { 0 }
      and every at in 0..@network.nodes.size {
        kg_under(after, @name(at), component.name)
          == kg_under(before, @name(at), component.name)
            + if c == of { charged_by(charges, at) } else { 0 }
      }
  }
}

fn add_under(edit table: Map<Text, Masses>, name: Str, component: Str, kg: Kg) {
  claim every under: Text, other: Text {
    kg_under(table, under, other)
      == kg_under(old table, under, other)
        + if under == name and other == component { kg } else { 0 }
  }

  claim every other: Text {
    table.values().sum(masses => kg_of(masses, other))
      == (old table).values().sum(masses => kg_of(masses, other))
        + if other == component { kg } else { 0 }
  }

  table.get_or_insert(name, Map()).get_or_insert(component, 0) += kg
}

fn by_component(components: [Component], amounts: [Kg]) -> Masses {
  proved require amounts.size == components.size
  proved require components.all_distinct(component => component.name)
  claim has_only(result, components) and result.values().sum() == amounts.sum()
  claim every c, component in components { kg_of(result, component.name) == amounts[c] }

  var masses = Masses()
  for next, kg in amounts {
    invariant has_only(masses, components) and masses.values().sum() == amounts[..next].sum()
    invariant every c, component in components {
      kg_of(masses, component.name) == if c < next { amounts[c] } else { 0 }
    }

    if kg > 0 { masses[components[next].name] = kg }
  }

  masses
}
