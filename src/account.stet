// Where one component of a field's or a well's production went.
import ./estimate { Estimate, divide }
import ./fuel { Charge }
import ./mass { Kg, distribute }

// `products` is in the order of the terminal's products.
pub data Account { produced: Kg, fuel: List<Charge>, products: List<Kg> }

// All that was produced was burned or delivered, and nothing else was.
pub spec fn Account.is_whole(self) -> Bool {
  @fuel.sum(charge => charge.kg) + @products.sum() == @produced
}

// The parts have the same lines as this account, and add up to it on each line.
pub spec fn Account.is_made_of(self, parts: [Account]) -> Bool {
  every part in parts {
    part.is_whole()
      and part.products.size == @products.size
      and part.fuel.size == @fuel.size
      and every j, charge in @fuel { part.fuel[j].compressor == charge.compressor }
  }
    and parts.sum(part => part.produced) == @produced
    and every j, charge in @fuel { parts.sum(part => part.fuel[j].kg) == charge.kg }
    and every j, kg in @products { parts.sum(part => part.products[j]) == kg }
}

// Divides a field's account among its wells, by what their tests say that they gave.
pub fn Account.trace_to_wells(self, wells: [Estimate?]) -> List<Account> {
  proved require @is_whole()
  proved require @produced == 0 or wells.any(well => well is not none)
  claim result.size == wells.size and @is_made_of(result)
  claim every w, well in wells {
    if well is none { result[w].produced == 0 }
  }

  produced = divide(@produced, wells)
  burned: List<Kg> = @fuel.map(charge => charge.kg)
  rows = distribute(produced, burned + @products)
  List.filled_by(wells.size, w => Account {
    produced: produced[w],
    fuel: List.filled_by(@fuel.size, j => Charge { ..@fuel[j], kg: rows[w][j] }),
    products: copy rows[w][@fuel.size..],
  })
}
