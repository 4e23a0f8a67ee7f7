// The stock in the line, which one period hands on to the next as a list of names.
import json { Json }
import ./allocation { FieldShare, Masses, Share, held_by, held_in_all, kg_held, kg_of, kg_under }
import ./allocation { names_are_known }
import ./composition { Component }
import ./flow { Flow }
import ./mass { Kg }
import ./mixture
import ./period { Field, Meter, Period, check_total }
import ./problem { Fault, Problem, place }
import ./stream { Stream }

// What one well has in the line of one component.
pub data Holding is Json { field: Text, well: Text, component: Text, kg: Kg }

// The opening stock as it was given, by field and well, and of all the wells together.
pub type Opening {
  pub readonly holdings: [Holding],
  fields: Map<Text, Map<Text, Masses>>,
  totals: Masses,
}
  claim are_tables_of(@fields, @totals, @holdings)

spec fn are_tables_of(
  fields: Map<Text, Map<Text, Masses>>,
  totals: Masses,
  holdings: [Holding],
) -> Bool {
  every field: Text, well: Text, component: Text {
    kg_in(fields, field, well, component) == held_by(holdings, field, well, component)
  } and every component: Text { kg_of(totals, component) == held_in_all(holdings, component) }
}

spec fn kg_in(fields: Map<Text, Map<Text, Masses>>, field: Str, well: Str, component: Str) -> Int {
  if fields.get(field) is some(wells) { kg_under(wells, well, component) } else { 0 }
}

pub fn Opening.kg(self, field: Str, well: Str, component: Str) -> Kg {
  claim result == held_by(@holdings, field, well, component)

  wells = @fields.get(field) else return 0
  masses = wells.get(well) else return 0
  masses.get(component) else 0
}

pub fn Opening.total_kg(self, component: Str) -> Kg {
  claim result == held_in_all(@holdings, component)

  @totals.get(component) else 0
}

// Fails unless the holdings make sense for the period. One with no stock opens with nothing.
pub fn Opening.new(period: Period, given: [Holding]?) -> Opening {
  claim if succeeds { (given is none) == (period.terminal.stock is none) }
  claim if succeeds {
    result.holdings == (given else []) and names_are_known(result.holdings, period)
  }

  if (given is none) != (period.terminal.stock is none) {
    fault: Fault = if given is none { :no_opening } else { :no_stock_reading }
    fail Problem { place: place("terminal", period.terminal.name), fault }
  }

  holdings = given else []
  check_total("opening stock", holdings.sum(holding => i128(holding.kg)))
  if holdings.is_empty() { return Opening { holdings, fields: Map(), totals: Map() } }

  components = Set.of(period.components.map(component => Text(component.name)))
  wells = well_names(period.fields)

  var fields = Map<Text, Map<Text, Masses>>(), totals = Masses()
  for done, holding in holdings {
    invariant are_tables_of(fields, totals, holdings[..done])

    known = wells.get(holding.field) else fail holding.problem(:not_in_period("field"))
    if not known.has(holding.well) { fail holding.problem(:not_in_period("well")) }
    if not components.has(holding.component) { fail holding.problem(:not_in_period("component")) }

    edit masses = fields.get_or_insert(holding.field, Map()).get_or_insert(holding.well, Map())
    if masses.has(holding.component) { fail holding.problem(:repeated_holding) }
    masses[holding.component] = holding.kg
    totals.get_or_insert(holding.component, 0) += holding.kg
  }

  Opening { holdings, fields, totals }
}

// By the name of the field.
fn well_names(fields: [Field]) -> Map<Text, Set<Text>> {
  claim every name, wells in result {
    any field in fields { field.name == name and are_wells_of(wells, field) }
  }

  var names = Map<Text, Set<Text>>()
  for field in fields {
    names[field.name] = Set.of(field.wells.map(well => Text(well.name)))
  }

  names
}

spec fn are_wells_of(names: Set<Text>, field: Field) -> Bool {
  every name in names {
    any well in field.wells { well.name == name }
  }
}

// What the line's reading says that it closed with. `opening` is by component. Unlike a junction
// meter's, a zero is believed outright, so no new stock stays of a component with no estimate.
pub fn closing_reading(
  stock: Meter?,
  ashore: Flow,
  opening: [Kg],
  components: [Component],
) -> Stream {
  meter = stock else return stream.nothing(components.size)
  stream.of_meter(meter, components, () => mixture.of_stock(meter.kg, ashore, opening))
}

// The wells' closing stock, in the shares' order.
pub fn list_closing(shares: Map<Text, FieldShare>) -> List<Holding> {
  claim is_list_of(result, shares)

  var holdings = List<Holding>()
  for name, share in shares {
    invariant every holding in holdings { is_from(holding, shares) }
    invariant every field: Text, well: Text, component: Text {
      held_by(holdings, field, well, component)
        == if _rest.has(field) { 0 } else { closing_at(shares, field, well, component) }
    }

    holdings.append(list_field(name, share.wells))
  }

  holdings
}

fn list_field(field: Str, wells: Map<Text, Share>) -> List<Holding> {
  claim every holding in result { holding.field == field and is_from_wells(holding, wells) }
  claim every other: Text, well: Text, component: Text {
    held_by(result, other, well, component)
      == if other == field { closing_of(wells, well, component) } else { 0 }
  }

  var holdings = List<Holding>()
  for name, share in wells {
    invariant every other: Text, well: Text, component: Text {
      held_by(holdings, other, well, component)
        == if other == field and not _rest.has(well) {
          closing_of(wells, well, component)
        } else {
          0
        }
    }

    if share.closing is some(masses) { holdings.append(list_well(field, name, masses)) }
  }

  holdings
}

fn list_well(field: Str, well: Str, masses: Masses) -> List<Holding> {
  claim every holding in result {
    holding.field == field and holding.well == well and masses.has(holding.component)
  }

  claim every other_field: Text, other_well: Text, component: Text {
    held_by(result, other_field, other_well, component)
      == if other_field == field and other_well == well { kg_of(masses, component) } else { 0 }
  }

  var holdings = List<Holding>()
  for name, kg in masses {
    invariant every other_field: Text, other_well: Text, component: Text {
      held_by(holdings, other_field, other_well, component)
        == if other_field == field and other_well == well and not _rest.has(component) {
          kg_of(masses, component)
        } else {
          0
        }
    }

    holdings.push(Holding { field, well, component: name, kg })
  }

  holdings
}

// The list has each well's closing stock under its own names, and nothing else.
pub spec fn is_list_of(holdings: [Holding], shares: Map<Text, FieldShare>) -> Bool {
  every holding in holdings { is_from(holding, shares) }
    and every field: Text, well: Text, component: Text {
      held_by(holdings, field, well, component) == closing_at(shares, field, well, component)
    }
}

pub spec fn is_from(holding: Holding, shares: Map<Text, FieldShare>) -> Bool {
  shares.get(holding.field) is some(share) and is_from_wells(holding, share.wells)
}

spec fn is_from_wells(holding: Holding, wells: Map<Text, Share>) -> Bool {
  wells.get(holding.well) is some(share)
    and share.closing is some(masses)
    and masses.has(holding.component)
}

spec fn closing_at(shares: Map<Text, FieldShare>, field: Str, well: Str, component: Str) -> Int {
  if shares.get(field) is some(share) { closing_of(share.wells, well, component) } else { 0 }
}

spec fn closing_of(wells: Map<Text, Share>, well: Str, component: Str) -> Int {
  if wells.get(well) is some(share) { kg_held(share.closing, component) } else { 0 }
}

fn Holding.problem(self, fault: Fault) -> Problem {
  names = "{place("field", @field)}, {place("well", @well)}, {place("component", @component)}"
  Problem { place: "opening stock, {names}", fault }
}
