// What a stream is made of, as a laboratory reports it, and what that means in kilograms.
import json { Json }
import ./mass { Kg, Weight, apportion }
import ./problem { Fault }

pub type Name = Text where not it.is_blank(), "can't be blank"

pub type Millionths = Decimal(6)
pub type Percent = Millionths where 0 <= it <= 100

// In grams per mole.
pub type MolarMass = Millionths where 1 <= it <= 100_000

pub data Component { name: Name, molar_mass: MolarMass? = none }
pub Component is Json

// The percentages are by component name. A component that's left out is absent.
pub type Composition = mass_percent(Map<Text, Percent>) | mole_percent(Map<Text, Percent>)
pub Composition is Json

// A chromatograph's total is seldom exactly 100, so it's scaled. One that's further off than this
// has probably lost a component, and scaling it would inflate the others.
const total_tolerance: Millionths = 2

fn Composition.percents(self) -> read Map<Text, Percent> {
  match self {
    :mass_percent(percents) | :mole_percent(percents) => percents
  }
}

pub fn Composition.shows(self, component: Component) -> Bool {
  claim result == match self {
    :mass_percent(parts) | :mole_percent(parts) => any name, percent in parts {
      name == component.name and percent != 0
    }
  }

  @percents().get(component.name) is some(percent) and percent > 0
}

// Says what's wrong with this composition, if anything. The methods below need it to be sound.
pub fn Composition.fault(self, components: [Component]) -> Fault? {
  var total: Millionths = 0
  for name, percent in @percents() {
    component =
      components.first_where(known => known.name == name) else return :unknown_component(name)
    if self is :mole_percent(_) and percent > 0 and component.molar_mass is none {
      return :no_molar_mass(name)
    }

    total += percent
  }

  if (total - 100).abs() <= total_tolerance { return none }
  :composition_total(total.text().without_trailing_zeros())
}

// The component's mass, in units that only mean something beside the other components'.
fn Composition.weight(self, component: Component) -> F64 {
  percent = @percents().get(component.name) else return 0.0
  if self is :mass_percent(_) or percent == 0 { return F64(percent) }
  F64(percent) * F64(component.molar_mass else panic("`fault` requires the molar mass"))
}

// The same in whole numbers, for splitting a reading with no error at all.
pub fn Composition.exact_weight(self, component: Component) -> Weight {
  percent = @percents().get(component.name) else return 0
  if self is :mass_percent(_) or percent == 0 { return percent.units }
  i128(percent.units) * (component.molar_mass else panic("`fault` requires the molar mass")).units
}

// Each component's part of the mass, from 0 to 1.
pub fn Composition.mass_fractions(self, components: [Component]) -> List<F64> {
  claim result.size == components.size

  weights = components.map(component => @weight(component))
  total = weights.sum()
  weights.map(weight => weight / total)
}

// Splits a stream of this composition into whole kilograms of each component.
pub fn Composition.split(self, kg: Kg, components: [Component]) -> List<Kg> {
  claim result.size == components.size and result.sum() == kg

  apportion(kg, components.map(component => @exact_weight(component)), :first_listed)
}
