// A stream, as an estimate for each component.
import ./composition { Component, Composition }
import ./estimate { Estimate, sum_of }
import ./period { Meter, Uncertainty }

// In the order of the period's components. One that the stream doesn't carry at all is none.
pub type Stream = List<Estimate?>

// A measurement that has its own analysis. Its uncertainty applies to each component alike.
pub fn analyzed(
  kg: F64,
  uncertainty: Uncertainty,
  composition: Composition,
  components: [Component],
) -> Stream {
  claim result.size == components.size
  claim every c, component in components { (result[c] is not none) == composition.shows(component) }

  fractions = composition.mass_fractions(components)
  List.filled_by(components.size, c => {
    if not composition.shows(components[c]) { return none }
    Estimate.measured(kg * fractions[c], F64(uncertainty))
  })
}

// What a junction's meter or the stock's shows. With no analysis, it has the mass fractions that
// `guess` gives. The caller decides whether a component that it doesn't show is absent or unknown.
pub fn of_meter(meter: Meter, components: [Component], guess: fn() -> List<F64>) -> Stream {
  if meter.kg == 0 { return nothing(components.size) }
  composition =
    meter.composition else return assumed(F64(meter.kg), meter.uncertainty_percent, guess())
  analyzed(F64(meter.kg), meter.uncertainty_percent, composition, components)
}

// A measurement with no analysis, which is taken to have the given mass fractions.
fn assumed(kg: F64, uncertainty: Uncertainty, fractions: [F64]) -> Stream {
  claim result.size == fractions.size

  fractions.map(fraction => {
    if fraction > 0.0 { Estimate.measured(kg * fraction, F64(uncertainty)) } else { none }
  })
}

// A measurement with no analysis, which is taken to have the mixture of another stream. It has all
// of that stream's components, however faint.
pub fn like(kg: F64, uncertainty: Uncertainty, model: [Estimate?]) -> Stream {
  claim result.size == model.size
  claim every c, part in model { (result[c] is none) == (part is none) }

  fractions = fractions_of(masses_of(model))
  List.filled_by(model.size, c => {
    if model[c] is none { return none }
    Estimate.measured(kg * fractions[c], F64(uncertainty))
  })
}

pub fn nothing(component_count: Size) -> Stream { List.filled(component_count, none) }

pub fn merge(streams: [Stream], component_count: Size) -> Stream {
  claim result.size == component_count
  claim every c in 0..component_count {
    (result[c] is none) == streams.all(stream => stream.get(c) is some(part) and part is none)
  }

  List.filled_by(component_count, c => sum_of(streams.map(stream => stream[c])))
}

// For each component, its estimate in each of the streams that carry it.
pub fn by_component(streams: [Stream], component_count: Size) -> List<List<Estimate>> {
  claim result.size == component_count
  claim every c in 0..component_count {
    result[c].is_empty() == streams.all(stream => stream.get(c) is some(part) and part is none)
  }

  List.filled_by(component_count, c => streams.filter_map(stream => stream[c]))
}

// For each component, whether the stream carries it.
pub fn carried(stream: [Estimate?]) -> List<Bool> { stream.map(part => part is not none) }

pub fn masses_of(stream: [Estimate?]) -> List<F64> {
  claim result.size == stream.size

  stream.map(part => if part is some(estimate) { estimate.kg } else { 0.0 })
}

// The square of one measurement's whole uncertainty in kilograms, divided as its mass is.
pub fn doubt_of(measured: [Estimate?]) -> List<F64> {
  uncertainties = measured.map(part => (part?.variance else 0.0).sqrt())
  whole = uncertainties.sum()
  uncertainties.map(uncertainty => uncertainty * whole)
}

// Adds up lists that are by component.
pub fn add_up(lists: [List<F64>], component_count: Size) -> List<F64> {
  List.filled_by(component_count, c => lists.sum(list => list[c]))
}

// Each mass's part of the total. They're all 0 if the total is.
pub fn fractions_of(masses: [F64]) -> List<F64> {
  claim result.size == masses.size

  total = masses.sum()
  masses.map(kg => if kg > 0.0 { kg / total } else { 0.0 })
}
