// Shows that each well's share joins the opening list to the closing one.
part of books

pub proof fn stock_is_carried(books: Books, shares: Map<Text, FieldShare>, closing: [Holding]) {
  require books.are_named_shares(shares) and is_list_of(closing, shares)
  require names_are_known(books.opening.holdings, books.period)
  claim carries_stock(books.opening.holdings, closing, shares, books.period)

  period = books.period
  prove every holding in closing { is_known(holding, period) } by {
    listed_name_is_known(books, shares, holding)
  }

  prove every f, field in period.fields {
    shares.value_at(f).carries(books.opening.holdings, closing, field, period.components)
  } by {
    field_is_carried(books, shares, closing, f)
  }
}

pub spec fn Books.are_named_shares(self, shares: Map<Text, FieldShare>) -> Bool {
  shares.size == @period.fields.size and every f, field in @period.fields {
    shares.key_at(f) == field.name and @is_share_of(shares.value_at(f), f)
  }
}

proof fn listed_name_is_known(books: Books, shares: Map<Text, FieldShare>, holding: Holding) {
  require books.are_named_shares(shares) and is_from(holding, shares)
  claim is_known(holding, books.period)
}

proof fn field_is_carried(
  books: Books,
  shares: Map<Text, FieldShare>,
  closing: [Holding],
  f: Size,
) {
  require books.are_named_shares(shares) and is_list_of(closing, shares) and f < shares.size

  spec field = books.period.fields[f]
  spec share = shares.value_at(f)
  claim share.carries(books.opening.holdings, closing, field, books.period.components)

  prove every w, well in field.wells {
    every c, component in books.period.components {
      before = held_by(books.opening.holdings, field.name, well.name, component.name)
      after = held_by(closing, field.name, well.name, component.name)
      share.wells.value_at(w).carries(component.name, before, after)
        and (well.hours_open > 0 or after <= before)
    }
  } by {
    well_opens_with_its_own(books, share, f, w, c)
    prove shares.get(field.name) is some(named) and identical(named, share)
    prove share.wells.key_at(w) == well.name
  }
}

proof fn well_opens_with_its_own(books: Books, share: FieldShare, f: Size, w: Size, c: Size) {
  require books.is_share_of(share, f) and w < share.wells.size and c < books.ledgers.size

  spec field = books.period.fields[f]
  spec name = books.period.components[c].name
  spec own = share.wells.value_at(w)
  spec before = held_by(books.opening.holdings, field.name, field.wells[w].name, name)
  claim own.carries(name, before, kg_held(own.closing, name))
  claim field.wells[w].hours_open > 0 or kg_held(own.closing, name) <= before

  account = books.ledgers[c].wells[books.network.field_nodes[f]][w]
  prove account.opening == before and account.is_whole()
  prove kg_held(own.opening, name) == account.opening
    and kg_held(own.closing, name) == account.closing
}

pub proof fn shortfalls_land_and_are_reported(
  books: Books,
  balances: Map<Text, Balance>,
  shares: [FieldShare],
) {
  require books.shows_balances(balances, books.network.nodes.size) and books.are_shares(shares)
  claim lands_short_stock(balances, books.period, books.opening.holdings)
  claim reports_every_product(books.left_out, shares, books.period, books.opening.holdings)

  period = books.period
  prove every j, product in period.terminal.products {
    period.components.map(component => {
      shares.sum(share => kg_under(share.total.products, product.name, component.name))
    }) == landed_in(books.ledgers, j)
  } by {
    prove every c, component in period.components {
      shares.sum(share => kg_under(share.total.products, product.name, component.name))
        == books.ledgers[c].products[j]
    } by {
      product_is_shared(books, shares, j, c)
    }
  }
}
