// Looks things up by name in a period or an allocation, with none of the library's own code.
import ./allocation { Masses, Share }
import ./period { Field, Period }
import ./stock { Holding }

pub fn supplies(field: Field, component: Str) -> Bool {
  analyses = if field.meters.is_empty() {
    field.wells
      .filter(well => well.hours_open > 0)
      .filter_map(well => well.test)
      .filter(tested => tested.kg_per_hour > 0)
      .filter_map(tested => tested.composition)
  } else {
    field.meters.filter(meter => meter.kg > 0).map(meter => meter.composition)
  }

  analyses.any(analysis => match analysis {
    :mass_percent(parts) | :mole_percent(parts) => parts.get(component) is some(part) and part > 0
  })
}

// The names of the junctions that a field's stream passes, and then the terminal's.
pub fn route(period: Period, field: Field) -> List<Text> {
  var names: List<Text> = [field.flows_to]
  while period.junctions.first_where(junction => junction.name == names[names.size - 1])
      is some(last) {
    names.push(last.flows_to)
  }

  names
}

pub fn entry<T>(map: Map<Text, T>, name: Str) -> read T {
  map.get(name) else panic("{name} is missing")
}

pub fn kg(masses: Masses, name: Str) -> Int { masses.get(name) else 0 }

pub fn held(stock: Masses?, component: Str) -> Int { kg(stock else return 0, component) }

pub fn held_of(opening: [Holding], component: Str) -> Int {
  opening.filter(holding => holding.component == component).sum(holding => holding.kg)
}

pub fn landed(share: Share, component: Str) -> Int {
  share.products.values().sum(masses => kg(masses, component))
}

pub fn left_after_fuel(share: Share, component: Str) -> Int {
  kg(share.produced, component) - share.fuel.values().sum(masses => kg(masses, component))
}

pub fn kg_under(table: Map<Text, Masses>, name: Str, component: Str) -> Int {
  kg(table.get(name) else return 0, component)
}

pub fn delivered(share: Share, product: Str) -> Int {
  entry(share.products, product).values().sum()
}
