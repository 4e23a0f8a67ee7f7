// The stock in the line, which one period hands on to the next as a list of names.
import json { Json }
import ./allocation { FieldShare, Masses, held_by, held_in_all, is_in_stock, kg_of, kg_under }
import ./allocation { names_are_known }
import ./mass { Kg }
import ./period { Period, check_total }
import ./problem { Fault, Problem, place }

// What one well has in the line of one component.
pub data Holding is Json { field: Text, well: Text, component: Text, kg: Kg }

// The opening stock as it was given, by field and well, and of all the wells together.
pub type Opening {
  pub readonly holdings: [Holding],
  fields: Map<Text, Map<Text, Masses>>,
  totals: Masses,
}
  claim are_tables_of(@fields, @totals, @holdings)

spec fn are_tables_of(
  fields: Map<Text, Map<Text, Masses>>,
  totals: Masses,
  holdings: [Holding],
) -> Bool {
  every field: Text, well: Text, component: Text {
    kg_in(fields, field, well, component) == held_by(holdings, field, well, component)
  } and every component: Text { kg_of(totals, component) == held_in_all(holdings, component) }
}

spec fn kg_in(fields: Map<Text, Map<Text, Masses>>, field: Str, well: Str, component: Str) -> Int {
  if fields.get(field) is some(wells) { kg_under(wells, well, component) } else { 0 }
}

pub fn Opening.kg(self, field: Str, well: Str, component: Str) -> Kg {
  claim result == held_by(@holdings, field, well, component)

  wells = @fields.get(field) else return 0
  masses = wells.get(well) else return 0
  masses.get(component) else 0
}

pub fn Opening.total_kg(self, component: Str) -> Kg {
  claim result == held_in_all(@holdings, component)

  @totals.get(component) else 0
}

// Fails unless the holdings make sense for the period. One with no stock opens with nothing.
pub fn Opening.new(period: Period, given: [Holding]?) -> Opening {
  claim if succeeds { (given is none) == (period.terminal.stock is none) }
  claim if succeeds {
    result.holdings == (given else []) and names_are_known(result.holdings, period)
  }

  if (given is none) != (period.terminal.stock is none) {
    fault: Fault = if given is none { :no_opening } else { :no_stock_reading }
    fail Problem { place: place("terminal", period.terminal.name), fault }
  }

  holdings = given else []
  check_total("opening stock", holdings.sum(holding => i128(holding.kg)))
  if holdings.is_empty() { return Opening { holdings, fields: Map(), totals: Map() } }

  components = Set.of(period.components.map(component => Text(component.name)))
  wells = Map.of(period.fields, field => {
    (Text(field.name), Set.of(field.wells.map(well => Text(well.name))))
  })

  var fields = Map<Text, Map<Text, Masses>>(), totals = Masses()
  for done, holding in holdings {
    invariant are_tables_of(fields, totals, holdings[..done])
    invariant names_are_known(holdings[..done], period)

    known = wells.get(holding.field) else fail holding.problem(:not_in_period("field"))
    if not known.has(holding.well) { fail holding.problem(:not_in_period("well")) }
    if not components.has(holding.component) { fail holding.problem(:not_in_period("component")) }

    edit masses = fields.get_or_insert(holding.field, Map()).get_or_insert(holding.well, Map())
    if masses.has(holding.component) { fail holding.problem(:repeated_holding) }
    masses[holding.component] = holding.kg
    totals.get_or_insert(holding.component, 0) += holding.kg
  }

  Opening { holdings, fields, totals }
}

// For each component, whether there's some, and at least what the products' analyses show. Then it
// counts as supplied ashore, even if no field supplied it in this period.
pub fn Opening.covers_products(self, period: Period) -> List<Bool> {
  claim result.size == period.components.size
  claim every c, component in period.components {
    result[c] == is_in_stock(period, c, held_in_all(@holdings, component.name))
  }

  stated = period.terminal.products.map(product => {
    product.composition.split(product.kg, period.components)
  })

  List.filled_by(period.components.size, c => {
    held = @total_kg(period.components[c].name)
    held > 0 and held >= stated.sum(parts => parts[c])
  })
}

// The wells' closing stock, in the shares' order.
pub fn list_closing(shares: Map<Text, FieldShare>) -> List<Holding> {
  var holdings = List<Holding>()
  for field, share in shares {
    for well, of_well in share.wells {
      closing = of_well.closing else continue
      for component, kg in closing { holdings.push(Holding { field, well, component, kg }) }
    }
  }

  holdings
}

fn Holding.problem(self, fault: Fault) -> Problem {
  names = "{place("field", @field)}, {place("well", @well)}, {place("component", @component)}"
  Problem { place: "opening stock, {names}", fault }
}
