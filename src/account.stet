// Where one component of a field's or a well's opening stock and production went.
import ./estimate { Estimate, divide }
import ./fuel { Charge, Parcel }
import ./mass { Kg, Ranks, Ties, distribute, draw, draw_from_rows }

// `products` is in the order of the terminal's products.
pub data Account { opening: Kg, produced: Kg, fuel: List<Charge>, products: List<Kg>, closing: Kg }

// All that was in stock or was produced was burned, delivered or kept, and nothing else was. The
// stock is past every compressor, so it pays no fuel.
pub spec fn Account.is_whole(self) -> Bool {
  @burned() + @products.sum() + @closing == @opening + @produced and @burned() <= @produced
}

pub spec fn Account.burned(self) -> Int { @fuel.sum(charge => charge.kg) }

// The parts have the same lines as this account, and add up to it on each line.
pub spec fn Account.is_made_of(self, parts: [Account]) -> Bool {
  every part in parts {
    part.is_whole()
      and part.products.size == @products.size
      and part.fuel.size == @fuel.size
      and every j, charge in @fuel { part.fuel[j].compressor == charge.compressor }
  }
    and parts.sum(part => part.opening) == @opening
    and parts.sum(part => part.produced) == @produced
    and every j, charge in @fuel { parts.sum(part => part.fuel[j].kg) == charge.kg }
    and every j, kg in @products { parts.sum(part => part.products[j]) == kg }
    and parts.sum(part => part.closing) == @closing
}

// A field's or a well's opening stock, and how much of that landed.
pub data Drawdown { opening: Kg, landed: Kg } where landed <= opening

// The opening stock lands first, from all its wells in proportion. `opening` and the result have a
// row for each field.
pub fn draw_down(opening: [List<Kg>], products: Kg, ranks: Ranks) -> List<List<Drawdown>> {
  claim result.size == opening.size and every at, row in result {
    row.size == opening[at].size and every w, well in row { well.opening == opening[at][w] }
  }

  claim result.sum(row => row.sum(well => well.landed))
    == min(products, opening.sum(row => row.sum()))

  landed = draw_from_rows(opening, min(products, opening.sum(row => row.sum())), ranks)
  List.filled_by(opening.size, at => List.filled_by(opening[at].size, w => {
    Drawdown { opening: opening[at][w], landed: landed[at][w] }
  }))
}

pub fn total_of(wells: [Drawdown]) -> Drawdown {
  Drawdown { opening: wells.sum(well => well.opening), landed: wells.sum(well => well.landed) }
}

// Makes up the products from the stock that landed, and then from what each parcel has left after
// fuel, in proportion. The rest stays in the line. It serves for fields and for wells alike.
pub fn deliver(parcels: [Parcel], stock: [Drawdown], products: [Kg], ties: Ties) -> List<Account> {
  proved require stock.size == parcels.size
  proved require 0
    <= products.sum() - stock.sum(held => held.landed)
    <= parcels.sum(parcel => parcel.left)
  claim result.size == parcels.size and every i, account in result {
    account.is_whole()
      and account.opening == stock[i].opening
      and account.fuel == parcels[i].charges
      and account.produced == account.burned() + parcels[i].left
      and account.products.size == products.size
      and 0 <= account.products.sum() - stock[i].landed <= parcels[i].left
  }

  claim every j, kg in products { result.sum(account => account.products[j]) == kg }
  claim result.sum(account => account.closing) + products.sum()
    == stock.sum(held => held.opening) + parcels.sum(parcel => parcel.left)

  var left = parcels.map(parcel => parcel.left)
  fresh = draw(edit left, products.sum() - stock.sum(held => held.landed), ties)
  rows = distribute(List.filled_by(stock.size, i => stock[i].landed + fresh[i]), products, ties)
  List.filled_by(parcels.size, i => Account {
    opening: stock[i].opening,
    produced: parcels[i].charges.sum(charge => charge.kg) + parcels[i].left,
    fuel: parcels[i].charges,
    products: rows[i],
    closing: stock[i].opening - stock[i].landed + left[i],
  })
}

// The account's opening stock is these wells', and the rest of its products were left after fuel.
pub spec fn Account.draws_on(self, wells: [Drawdown]) -> Bool {
  @opening == wells.sum(well => well.opening)
    and 0 <= @products.sum() - wells.sum(well => well.landed) <= @produced - @burned()
}

// Divides a field's account among its wells, by what their tests say that they gave.
pub fn Account.trace_to_wells(self, wells: [Estimate?], stock: [Drawdown]) -> List<Account> {
  proved require @is_whole() and @draws_on(stock) and stock.size == wells.size
  proved require @produced == 0 or wells.any(well => well is not none)
  claim result.size == wells.size and @is_made_of(result)
  claim every w, well in wells {
    result[w].opening == stock[w].opening and if well is none { result[w].produced == 0 }
  }

  burned: List<Kg> = @fuel.map(charge => charge.kg)
  produced = divide(@produced, wells)
  rows = distribute(produced, burned + [@produced - burned.sum()], :first_listed)
  parcels = rows.map(row => Parcel {
    charges: List.filled_by(@fuel.size, j => Charge { ..@fuel[j], kg: row[j] }),
    left: row[@fuel.size],
  })

  parts = deliver(parcels, stock, @products, :first_listed)
  prove every w, part in parts { part.produced == produced[w] } by {
    prove part.burned() == rows[w][..@fuel.size].sum()
  }

  parts
}
