// Where one component came from and went, from shore back to the wells. The rules in NOTES.md are
// claimed here by node, and in rules.stet by name.
import ./account { Account, Drawdown, deliver, draw_down, total_of }
import ./balance { is_balanced }
import ./composition { Component }
import ./evidence { Evidence, is_opening_at }
import ./fuel { charge_fuel, charged_by, covers, fuel_is_covered, is_on_route, spares_exempt }
import ./mass { Kg }
import ./network { Network }
import ./stock { Opening }
import ./supply { has_supplied }

// One component's allocation. The lists after `products` are by node. Only a field's account isn't
// zero.
pub data Ledger {
  opening: Kg,
  closing: Kg,
  products: List<Kg>,
  outflows: List<Kg>,
  fuel: List<Kg>,
  accounts: List<Account>,
  wells: List<List<Account>>,
}

// Rule 1. The terminal's outflow is what joins the stock, and a field's is what it produced.
pub spec fn Ledger.balances(self, network: Network) -> Bool {
  @outflows.size == @fuel.size == @accounts.size == @wells.size == network.nodes.size
    and @opening + @outflows[0] == @products.sum() + @closing
    and every at, node in network.nodes {
      is_balanced(node, @outflows, @outflows[at], @fuel[at])
        and @accounts[at].produced == if node.site is :field(_) { @outflows[at] } else { 0 }
    }
}

// Rules 2 and 3. An account is whole, so one that produced nothing has only its opening stock.
pub spec fn Ledger.credits_only_suppliers(self, network: Network, component: Component) -> Bool {
  @accounts.size == @wells.size == network.nodes.size and every at, node in network.nodes {
    if node.site is :field(field) {
      (has_supplied(field, component) or @accounts[at].produced == 0)
        and @wells[at].size == field.wells.size
        and every w, well in field.wells { well.hours_open > 0 or @wells[at][w].produced == 0 }
    }
  }
}

// Rule 4.
pub spec fn Ledger.charges_fuel_fairly(self, network: Network) -> Bool {
  every at, account in @accounts { is_on_route(account.fuel, network, at) }
    and every at, kg in @fuel { @accounts.sum(account => charged_by(account.fuel, at)) == kg }
}

// Rule 10.
pub spec fn honors_exemptions(accounts: [Account], network: Network) -> Bool {
  opaque

  spares_exempt(
    network,
    accounts.map(account => account.produced),
    accounts.map(account => account.fuel),
  )
}

// Each well starts with its own part of the opening stock, and only a field has any.
pub spec fn Ledger.opens_with(self, network: Network, component: Str, opening: Opening) -> Bool {
  @wells.size == network.nodes.size and every at, node in network.nodes {
    is_opening_at(node.site, component, opening, @wells[at].map(well => well.opening))
  }
}

// Each product and each stock is divided exactly among the fields, and each field's account among
// its wells.
pub spec fn Ledger.is_traced(self) -> Bool {
  @accounts.size == @wells.size
    and every at, account in @accounts {
      account.is_whole()
        and account.products.size == @products.size
        and account.is_made_of(@wells[at])
    }
    and every j, kg in @products { @accounts.sum(account => account.products[j]) == kg }
    and @accounts.sum(account => account.opening) == @opening
    and @accounts.sum(account => account.closing) == @closing
}

pub spec fn Ledger.keeps_rules(self, network: Network, component: Component) -> Bool {
  @balances(network)
    and @credits_only_suppliers(network, component)
    and @charges_fuel_fairly(network)
    and honors_exemptions(@accounts, network)
    and @is_traced()
}

// The ledger has what was measured exactly, as it was measured.
pub spec fn Ledger.records(self, evidence: Evidence) -> Bool {
  @products == evidence.products
    and @fuel == evidence.fuel
    and @wells.size == evidence.opening.size
    and every at, held in evidence.opening { @wells[at].map(well => well.opening) == held }
    and @opening == evidence.opening.sum(held => held.sum())
}

// Follows the gas from each field to shore, and traces it to the wells. `outflows` is by node.
pub fn Ledger.new(network: Network, evidence: Evidence, outflows: [Kg]) -> Ledger {
  proved require evidence.is_about(network) and evidence.is_met_by(network, outflows)
  claim result.keeps_rules(network, evidence.component) and result.records(evidence)
  claim result.outflows == outflows

  produced: List<Kg> = List.filled_by(outflows.size, at => {
    if network.nodes[at].site is :field(_) { outflows[at] } else { 0 }
  })

  proof fuel_is_covered(network, outflows, produced, evidence.fuel)
  line = evidence.line()
  drawdowns = draw_down(evidence.opening, line.landed, network.tie_ranks)
  accounts = follow_to_shore(network, produced, evidence.fuel, drawdowns, evidence.products)
  prove every at, account in accounts { account.opening == evidence.opening[at].sum() }
  prove accounts.sum(account => account.opening) == line.opening
  wells = List.filled_by(accounts.size, at => {
    accounts[at].trace_to_wells(evidence.well_tests[at], drawdowns[at])
  })

  Ledger {
    opening: line.opening,
    closing: line.opening + outflows[0] - line.landed,
    products: evidence.products,
    outflows,
    fuel: evidence.fuel,
    accounts,
    wells,
  }
}

// Takes the fuel out of what each node produced, and makes up the products from its wells' opening
// stock and from what's left.
fn follow_to_shore(
  network: Network,
  produced: [Kg],
  fuel: [Kg],
  drawdowns: [List<Drawdown>],
  products: [Kg],
) -> List<Account> {
  proved require covers(network, produced, fuel) and drawdowns.size == produced.size
  proved require 0
    <= products.sum() - drawdowns.sum(row => row.sum(well => well.landed))
    <= produced.sum() - fuel.sum()
  claim result.size == produced.size
  claim every at, account in result {
    account.produced == produced[at]
      and account.is_whole()
      and account.draws_on(drawdowns[at])
      and account.products.size == products.size
      and is_on_route(account.fuel, network, at)
  }

  claim every at, kg in fuel { result.sum(account => charged_by(account.fuel, at)) == kg }
  claim honors_exemptions(result, network)
  claim every j, kg in products { result.sum(account => account.products[j]) == kg }
  claim result.sum(account => account.closing) + products.sum()
    == result.sum(account => account.opening) + produced.sum() - fuel.sum()

  deliver(
    charge_fuel(network, produced, fuel),
    drawdowns.map(row => total_of(row)),
    products,
    :lowest_rank(network.tie_ranks),
  )
}
