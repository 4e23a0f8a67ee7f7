// The stock in the line, which one period hands on to the next as a list of names.
import json { Json }
import ./allocation { Masses, held_by, held_in_all, is_in_stock, names_are_known }
import ./mass { Kg }
import ./period { Period, check_total }
import ./problem { Fault, Problem, place }

// What one well has in the line of one component.
pub data Holding is Json { field: Text, well: Text, component: Text, kg: Kg }

// The opening stock, by field and well, and of all the wells together.
pub type Opening { fields: Map<Text, Map<Text, Masses>>, totals: Masses }

pub fn Opening.kg(self, field: Str, well: Str, component: Str) -> Kg {
  wells = @fields.get(field) else return 0
  masses = wells.get(well) else return 0
  masses.get(component) else 0
}

pub fn Opening.total_kg(self, component: Str) -> Kg { @totals.get(component) else 0 }

pub spec fn Opening.holds(self, holdings: [Holding]) -> Bool {
  every field: Text, well: Text, component: Text {
    @kg(field, well, component) == held_by(holdings, field, well, component)
  } and every component: Text { @total_kg(component) == held_in_all(holdings, component) }
}

// Fails unless the holdings make sense for the period.
pub fn Opening.new(period: Period, holdings: [Holding]) -> Opening {
  claim if succeeds { result.holds(holdings) and names_are_known(holdings, period) }

  check_total("opening stock", holdings.sum(holding => i128(holding.kg)))
  var opening = Opening { fields: Map(), totals: Map() }
  if holdings.is_empty() { return opening }

  components = Set.of(period.components.map(component => Text(component.name)))
  wells = Map.of(period.fields, field => {
    (Text(field.name), Set.of(field.wells.map(well => Text(well.name))))
  })

  for done, holding in holdings {
    invariant opening.holds(holdings[..done]) and names_are_known(holdings[..done], period)

    known = wells.get(holding.field) else fail holding.problem(:not_in_period("field"))
    if not known.has(holding.well) { fail holding.problem(:not_in_period("well")) }
    if not components.has(holding.component) { fail holding.problem(:not_in_period("component")) }
    opening.add(holding)
  }

  opening
}

fn Opening.add(edit self, holding: Holding) {
  edit masses = @fields.get_or_insert(holding.field, Map()).get_or_insert(holding.well, Map())
  if masses.has(holding.component) { fail holding.problem(:repeated_holding) }
  masses[holding.component] = holding.kg
  @totals.get_or_insert(holding.component, 0) += holding.kg
}

// For each component, whether there's some, and at least what the products' analyses show. Then it
// counts as supplied ashore, even if no field supplied it in this period.
pub fn Opening.covers_products(self, period: Period) -> List<Bool> {
  claim result.size == period.components.size
  claim every c, component in period.components {
    result[c] == is_in_stock(period, c, @total_kg(component.name))
  }

  stated = period.terminal.products.map(product => {
    product.composition.split(product.kg, period.components)
  })

  List.filled_by(period.components.size, c => {
    held = @total_kg(period.components[c].name)
    held > 0 and held >= stated.sum(parts => parts[c])
  })
}

fn Holding.problem(self, fault: Fault) -> Problem {
  names = "{place("field", @field)}, {place("well", @well)}, {place("component", @component)}"
  Problem { place: "opening stock, {names}", fault }
}
