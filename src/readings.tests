// What a period's measurements say, worked out by name from README.md and NOTES.md. The audit and
// the least-squares model use it, so it calls none of the library's own arithmetic.
import ./composition { Composition }
import ./period { Period, Well, WellTest }

// Each component's part of the mass, in the period's order.
pub fn stated_fractions(period: Period, composition: Composition) -> List<F64> {
  scaled_to_one(period.components.map(component => match composition {
    :mass_percent(parts) => F64(parts.get(component.name) else 0)
    :mole_percent(parts) => F64(parts.get(component.name) else 0) * F64(component.molar_mass else 1)
  }))
}

fn scaled_to_one(masses: [F64]) -> List<F64> {
  masses.map(kg => if kg == 0.0 { 0.0 } else { kg / masses.sum() })
}

// A well's test, and the kilograms that it comes to. It's none if they're zero.
pub fn tested_flow(well: Well) -> (WellTest, F64)? {
  tested = try well.test
  kg = F64(tested.kg_per_hour) * F64(well.hours_open)
  if kg > 0.0 { (tested, kg) } else { none }
}
