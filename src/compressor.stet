// Splits a compressor's fuel into components, and takes it out of the flow.
import ./composition { Component }
import ./flow { Flow }
import ./mass { apportion_fractions }
import ./mixture
import ./period { Fuel }
import ./stream { Stream }
import ./traces { Split, split_analyzed_fuel }

// All that the fuel's analysis shows of a component that wasn't supplied is kept or left out.
pub spec fn is_split_of(
  split: Split,
  fuel: Fuel,
  supplied: Stream,
  components: [Component],
) -> Bool {
  split.adds_up_to(fuel.kg, components)
    and if fuel.composition is some(composition) {
      composition.split(fuel.kg, components) returns _ and every c, part in supplied {
        part is not none or split.accounts_for(composition.split(fuel.kg, components), c)
      }
    }
}

// Returns none if the fuel has no analysis, and no field supplied any gas to take a mixture from.
pub fn take_fuel(edit flow: Flow, fuel: Fuel, components: [Component]) -> Split? {
  proved require flow.expected.size == flow.supplied.size == components.size
  claim flow.expected.size == components.size and identical(flow.supplied, old flow.supplied)
  claim if result is some(split) { is_split_of(split, fuel, flow.supplied, components) }

  split = try split_fuel(fuel, flow, components)

  // Fuel is taken as exact, so it leaves the variances alone. If the readings don't cover it, the
  // estimate is that nothing flows on, since a negative one would cancel other fields' gas
  // downstream.
  for c, edit part in flow.expected {
    if edit part is some(estimate) { estimate.kg = max(estimate.kg - F64(split.kept[c]), 0.0) }
  }

  split
}

fn split_fuel(fuel: Fuel, flow: Flow, components: [Component]) -> Split? {
  proved require flow.expected.size == flow.supplied.size == components.size
  claim if result is some(split) { is_split_of(split, fuel, flow.supplied, components) }

  if fuel.composition is some(composition) {
    return split_analyzed_fuel(fuel.kg, composition, components, flow.is_supplied())
  }

  fractions = mixture.of_fuel(fuel.kg, flow)
  if fuel.kg > 0 and fractions.all(fraction => fraction == 0.0) { return none }
  Split.whole(apportion_fractions(fuel.kg, fractions))
}
