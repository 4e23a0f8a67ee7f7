// Carries the rule for exempt fields over from the ledgers to the names.
part of books

pub proof fn exemptions_are_kept(books: Books, shares: [FieldShare]) {
  require books.are_shares(shares)
  claim exempt_pay_last(shares, books.period)

  period = books.period
  prove every f, field in period.fields {
    every j, junction in period.junctions {
      every c, component in period.components {
        not field.fuel_exempt
          or kg_under(shares[f].total.fuel, junction.name, component.name) == 0
          or payers_are_used_up(shares, period, junction.name, component.name)
      }
    }
  } by {
    if field.fuel_exempt and kg_under(shares[f].total.fuel, junction.name, component.name) != 0 {
      exempt_field_pays_last(books, shares, f, j, c)
    }
  }
}

proof fn exempt_field_pays_last(books: Books, shares: [FieldShare], f: Size, j: Size, c: Size) {
  require books.are_shares(shares) and f < shares.size and books.period.fields[f].fuel_exempt
  require j < books.period.junctions.size and c < books.ledgers.size

  spec compressor = books.period.junctions[j].name
  spec name = books.period.components[c].name

  require kg_under(shares[f].total.fuel, compressor, name) != 0

  claim payers_are_used_up(shares, books.period, compressor, name)

  network = books.network
  at = network.junction_nodes[j]
  accounts = books.ledgers[c].accounts
  prove books.name(at) == compressor
  charge_is_shown(books, shares[f].total, books.field_accounts(f), at, c)
  prove any charge in accounts[network.field_nodes[f]].fuel { charge.compressor == at }
  prove honors_exemptions(accounts, network)
  upstream_by_name(network, books.period, at)
  prove every p, payer in books.period.fields {
    payer.fuel_exempt
      or not books.period.is_on_route(payer, compressor)
      or shares[p].total.is_used_up(books.period, compressor, name)
  } by {
    if not payer.fuel_exempt and books.period.is_on_route(payer, compressor) {
      used_up_by_name(books, shares[p], p, at, c)
    }
  }
}

proof fn used_up_by_name(books: Books, share: FieldShare, f: Size, at: Size, c: Size) {
  require books.is_share_of(share, f) and c < books.ledgers.size
  require at < books.network.nodes.size and books.network.nodes[at].site is not :field(_)

  spec source = books.network.field_nodes[f]
  spec account = books.ledgers[c].accounts[source]
  spec name = books.period.components[c].name

  require books.network.passes_through(source, at)
  require is_burned_by(account.fuel, account.produced, at)

  claim share.total.is_used_up(books.period, books.name(at), name)

  upstream_by_name(books.network, books.period, at)
  prove every charge in account.fuel { books.network.passes_through(charge.compressor, at) } by {
    shares_route(books.network, source, charge.compressor, at)
  }

  prove every j, junction in books.period.junctions {
    kg_under(share.total.fuel, junction.name, name) == 0
      or books.period.reaches(junction.name, books.name(at))
  } by {
    prove books.name(books.network.junction_nodes[j]) == junction.name
    charge_is_shown(books, share.total, books.field_accounts(f), books.network.junction_nodes[j], c)
  }
}
