// Shows that the named shares add up, since the ledgers that they came from do.
part of books

pub proof fn shares_add_up(books: Books, balances: Map<Text, Balance>, shares: [FieldShare]) {
  require books.shows_balances(balances, books.network.nodes.size) and books.are_shares(shares)
  claim is_shared_in_full(balances, shares, books.period)
  claim every f, field in books.period.fields {
    shares[f].is_traced(books.period)
      and balances.get(field.flows_to) is some(next)
      and next.receives(shares[f].total.produced, field.name, books.period.components)
  } by {
    wells_add_up(books, shares[f], f)
    field_arrives(books, balances, shares[f], f)
  }

  period = books.period
  prove every at in 0..books.network.nodes.size {
    every c, component in period.components {
      shares.sum(share => kg_under(share.total.fuel, books.name(at), component.name))
        == books.ledgers[c].fuel[at]
    }
  } by {
    fuel_is_shared(books, shares, at, c)
  }

  prove every name, balance in balances {
    every component in period.components {
      shares.sum(share => kg_under(share.total.fuel, name, component.name))
        == kg_of(balance.fuel, component.name)
    }
  }

  prove every c, component in period.components {
    period.terminal.products.sum(product => {
      shares.sum(share => kg_under(share.total.products, product.name, component.name))
    }) == books.ledgers[c].products.sum()
  } by {
    component_is_shared(books, shares, c)
  }

  prove balances.get(period.terminal.name) is some(terminal) and books.is_balance_at(terminal, 0)
  if balances.get(period.terminal.name) is some(terminal) {
    prove every c, component in period.components {
      kg_of(terminal.outflow, component.name) == books.ledgers[c].products.sum()
    }

    prove every c, component in period.components {
      add_up_to(
        shares.map(share => share.total),
        terminal.opening,
        terminal.closing,
        component.name,
      )
    } by {
      stock_is_shared(books, shares, c)
    }
  }

  prove every j, product in period.terminal.products {
    shares.sum(share => share.total.delivered(product.name)) == product.kg
  } by {
    whole_product_is_shared(books, shares, j)
  }
}

pub spec fn Books.are_shares(self, shares: [FieldShare]) -> Bool {
  shares.size == @period.fields.size and every f, share in shares { @is_share_of(share, f) }
}

proof fn field_arrives(books: Books, balances: Map<Text, Balance>, share: FieldShare, f: Size) {
  require books.shows_balances(balances, books.network.nodes.size) and books.is_share_of(share, f)
  claim balances.get(books.period.fields[f].flows_to) is some(next)
    and next.receives(share.total.produced, books.period.fields[f].name, books.period.components)

  outflow_arrives(books, balances, books.network.field_nodes[f], share.total.produced)
}

proof fn fuel_is_shared(books: Books, shares: [FieldShare], at: Size, c: Size) {
  require books.are_shares(shares) and at < books.network.nodes.size and c < books.ledgers.size
  claim shares.sum(share => {
    kg_under(share.total.fuel, books.name(at), books.period.components[c].name)
  }) == books.ledgers[c].fuel[at]

  name = books.period.components[c].name
  prove every f, share in shares {
    kg_under(share.total.fuel, books.name(at), name)
      == charged_by(books.ledgers[c].accounts[books.network.field_nodes[f]].fuel, at)
  }

  // An empty account has no charge. Saying so keeps this proof quick.
  prove every account in books.ledgers[c].accounts {
    0 <= charged_by(account.fuel, at) <= account.produced
  } by {
    prove account.is_whole() and 0 <= charged_by(account.fuel, at) <= account.burned()
  }

  fields_have_all(
    books,
    c,
    books.ledgers[c].accounts.map(account => charged_by(account.fuel, at)),
    shares.map(share => kg_under(share.total.fuel, books.name(at), name)),
  )
}

proof fn product_is_shared(books: Books, shares: [FieldShare], j: Size, c: Size) {
  require books.are_shares(shares) and j < books.period.terminal.products.size
  require c < books.ledgers.size
  claim shares.sum(share => {
    kg_under(
      share.total.products,
      books.period.terminal.products[j].name,
      books.period.components[c].name,
    )
  }) == books.ledgers[c].products[j]

  // An empty account has no product. Saying so keeps this proof quick.
  prove every account in books.ledgers[c].accounts {
    account.products[j] <= account.opening + account.produced
  } by {
    prove account.is_whole()
      and account.burned() >= 0
      and account.products[j] <= account.products.sum()
  }

  product = books.period.terminal.products[j].name
  fields_have_all(
    books,
    c,
    books.ledgers[c].accounts.map(account => Int(account.products[j])),
    shares.map(share => kg_under(share.total.products, product, books.period.components[c].name)),
  )
}

proof fn stock_is_shared(books: Books, shares: [FieldShare], c: Size) {
  require books.are_shares(shares) and c < books.ledgers.size

  spec name = books.period.components[c].name
  spec totals = shares.map(share => share.total)
  claim totals.sum(share => kg_held(share.opening, name)) == books.ledgers[c].opening
  claim totals.sum(share => kg_held(share.closing, name)) == books.ledgers[c].closing

  accounts = books.ledgers[c].accounts
  prove every account in accounts { account.closing <= account.opening + account.produced } by {
    prove account.is_whole() and account.burned() >= 0 and account.products.sum() >= 0
  }

  prove every f, share in totals {
    account = accounts[books.network.field_nodes[f]]
    kg_held(share.opening, name) == account.opening
      and kg_held(share.closing, name) == account.closing
  }

  fields_have_all(
    books,
    c,
    accounts.map(account => Int(account.opening)),
    totals.map(share => kg_held(share.opening, name)),
  )
  fields_have_all(
    books,
    c,
    accounts.map(account => Int(account.closing)),
    totals.map(share => kg_held(share.closing, name)),
  )
}

proof fn component_is_shared(books: Books, shares: [FieldShare], c: Size) {
  require books.are_shares(shares) and c < books.ledgers.size
  claim books.period.terminal.products.sum(product => {
    shares.sum(share => {
      kg_under(share.total.products, product.name, books.period.components[c].name)
    })
  }) == books.ledgers[c].products.sum()

  name = books.period.components[c].name
  prove every j, product in books.period.terminal.products {
    shares.sum(share => kg_under(share.total.products, product.name, name))
      == books.ledgers[c].products[j]
  } by {
    product_is_shared(books, shares, j, c)
  }
}

proof fn whole_product_is_shared(books: Books, shares: [FieldShare], j: Size) {
  require books.are_shares(shares) and j < books.period.terminal.products.size
  claim shares.sum(share => share.total.delivered(books.period.terminal.products[j].name))
    == books.period.terminal.products[j].kg

  product = books.period.terminal.products[j].name
  prove every c, component in books.period.components {
    shares.sum(share => kg_under(share.total.products, product, component.name))
      == books.ledgers[c].products[j]
  } by {
    product_is_shared(books, shares, j, c)
  }

  prove every f, share in shares {
    share.total.delivered(product)
      == books.period.components.sum(known => kg_under(share.total.products, product, known.name))
  } by {
    delivered_by_component(books, share.total, books.field_accounts(f), j)
  }

  sum_by_rows_or_columns(
    shares,
    books.period.components,
    (share, component) => kg_under(share.total.products, product, component.name),
    share => share.total.delivered(product),
    component => shares.sum(share => kg_under(share.total.products, product, component.name)),
  )
}

proof fn charge_is_shown(books: Books, share: Share, accounts: [Account], at: Size, c: Size) {
  require books.shows(share, accounts) and at < books.network.nodes.size and c < accounts.size
  claim kg_under(share.fuel, books.name(at), books.period.components[c].name)
    == charged_by(accounts[c].fuel, at)
}

proof fn stock_is_shown(books: Books, share: Share, accounts: [Account], c: Size) {
  require books.shows(share, accounts) and c < accounts.size
  claim kg_held(share.opening, books.period.components[c].name) == accounts[c].opening
  claim kg_held(share.closing, books.period.components[c].name) == accounts[c].closing
}

proof fn product_is_shown(books: Books, share: Share, accounts: [Account], j: Size, c: Size) {
  require books.shows(share, accounts) and j < books.period.terminal.products.size
  require c < accounts.size

  spec product = books.period.terminal.products[j].name
  claim kg_under(share.products, product, books.period.components[c].name)
    == accounts[c].products[j]
}

proof fn delivered_by_component(books: Books, share: Share, accounts: [Account], j: Size) {
  require books.shows(share, accounts) and j < books.period.terminal.products.size
  claim share.delivered(books.period.terminal.products[j].name)
    == books.period.components.sum(component => {
      kg_under(share.products, books.period.terminal.products[j].name, component.name)
    })
}

// A node that isn't a field has an empty account, so a sum over nodes is a sum over fields.
proof fn fields_have_all(books: Books, c: Size, by_node: [Int], by_field: [Int]) {
  require c < books.ledgers.size and by_node.size == books.network.nodes.size
  require every at, account in books.ledgers[c].accounts {
    account.opening + account.produced > 0 or by_node[at] == 0
  }

  require by_field.size == books.network.field_nodes.size
  require every f, at in books.network.field_nodes { by_field[f] == by_node[at] }
  claim by_field.sum() == by_node.sum()

  prove every at, node in books.network.nodes { node.site is :field(_) or by_node[at] == 0 } by {
    prove node.site is :field(_) or books.ledgers[c].wells[at].size == 0
  }

  sum_of_picks(by_node, books.network.field_nodes, by_field)
}

proof fn sum_of_picks(all: [Int], picks: [Size], picked: [Int]) {
  require picks.all_distinct(at => at) and picked.size == picks.size
  require every i, at in picks { at < all.size and picked[i] == all[at] }
  require every at, kg in all { kg == 0 or picks.has(at) }
  claim picked.sum() == all.sum()
  decreases picks.size

  if picks.size > 0 {
    last = picks.size - 1
    sum_of_picks(all.with_item_at(picks[last], 0), picks[..last], picked[..last])
  }
}

proof fn wells_add_up(books: Books, share: FieldShare, f: Size) {
  require books.is_share_of(share, f)
  claim share.is_traced(books.period)

  period = books.period
  wells = share.wells.values()
  prove every c, component in period.components {
    wells.sum(well => kg_of(well.produced, component.name))
        == kg_of(share.total.produced, component.name)
      and every junction in period.junctions {
        wells.sum(well => kg_under(well.fuel, junction.name, component.name))
          == kg_under(share.total.fuel, junction.name, component.name)
      }
      and every product in period.terminal.products {
        wells.sum(well => kg_under(well.products, product.name, component.name))
          == kg_under(share.total.products, product.name, component.name)
      }
  } by {
    component_is_traced(books, share, f, c)
  }

  prove every c, component in period.components {
    add_up_to(wells, share.total.opening, share.total.closing, component.name)
  } by {
    stock_is_traced(books, share, f, c)
  }

  prove every j, product in period.terminal.products {
    wells.sum(well => well.delivered(product.name)) == share.total.delivered(product.name)
  } by {
    prove every w, well in wells {
      well.delivered(product.name)
        == period.components.sum(known => kg_under(well.products, product.name, known.name))
    } by {
      delivered_by_component(books, well, books.well_accounts(f, w), j)
    }

    sum_by_rows_or_columns(
      wells,
      period.components,
      (well, known) => kg_under(well.products, product.name, known.name),
      well => well.delivered(product.name),
      known => kg_under(share.total.products, product.name, known.name),
    )
  }
}

proof fn component_is_traced(books: Books, share: FieldShare, f: Size, c: Size) {
  require books.is_share_of(share, f) and c < books.ledgers.size

  spec name = books.period.components[c].name
  spec wells = share.wells.values()
  spec account = books.ledgers[c].accounts[books.network.field_nodes[f]]
  spec parts = books.ledgers[c].wells[books.network.field_nodes[f]]
  claim wells.sum(well => kg_of(well.produced, name)) == kg_of(share.total.produced, name)
  claim every k, junction in books.period.junctions {
    wells.sum(well => kg_under(well.fuel, junction.name, name))
      == kg_under(share.total.fuel, junction.name, name)
  } by {
    at = books.network.junction_nodes[k]
    prove books.name(at) == junction.name
    charges_add_up(account, parts, at)
    prove every w, well in wells {
      kg_under(well.fuel, junction.name, name) == charged_by(parts[w].fuel, at)
    } by {
      charge_is_shown(books, well, books.well_accounts(f, w), at, c)
    }

    charge_is_shown(books, share.total, books.field_accounts(f), at, c)
  }

  claim every j, product in books.period.terminal.products {
    wells.sum(well => kg_under(well.products, product.name, name))
      == kg_under(share.total.products, product.name, name)
  } by {
    prove every w, well in wells {
      kg_under(well.products, product.name, name) == parts[w].products[j]
    } by {
      product_is_shown(books, well, books.well_accounts(f, w), j, c)
    }

    product_is_shown(books, share.total, books.field_accounts(f), j, c)
  }

  prove account.is_made_of(parts) and wells.size == parts.size
  prove every w, well in wells { kg_of(well.produced, name) == parts[w].produced }
}

proof fn stock_is_traced(books: Books, share: FieldShare, f: Size, c: Size) {
  require books.is_share_of(share, f) and c < books.ledgers.size

  spec name = books.period.components[c].name
  spec wells = share.wells.values()
  claim add_up_to(wells, share.total.opening, share.total.closing, name)

  parts = books.ledgers[c].wells[books.network.field_nodes[f]]
  prove books.ledgers[c].accounts[books.network.field_nodes[f]].is_made_of(parts)
  prove wells.size == parts.size
  prove every w, well in wells {
    kg_held(well.opening, name) == parts[w].opening
      and kg_held(well.closing, name) == parts[w].closing
  } by {
    stock_is_shown(books, well, books.well_accounts(f, w), c)
  }

  stock_is_shown(books, share.total, books.field_accounts(f), c)
}

proof fn charges_add_up(account: Account, parts: [Account], compressor: Size) {
  require account.is_made_of(parts)
  claim parts.sum(part => charged_by(part.fuel, compressor)) == charged_by(account.fuel, compressor)

  prove every count in 0..=account.fuel.size {
    parts.sum(part => charged_by(part.fuel[..count], compressor))
      == charged_by(account.fuel[..count], compressor)
  }
}
