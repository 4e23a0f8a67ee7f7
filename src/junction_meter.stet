// Weighs a junction's meter against the readings upstream.
import ./composition { Component }
import ./estimate { Estimate, float_error }
import ./flow { Flow }
import ./mixture
import ./period { Meter }
import ./stream { Stream }

// Corrects the flow, and returns what's believed of the meter, by component. A zero counts as no
// reading. It would have no uncertainty, so a dead meter or a short analysis would outweigh every
// field behind it.
pub fn weigh_meter(edit flow: Flow, meter: Meter, components: [Component]) -> List<List<Estimate>> {
  claim result.size == components.size and flow.expected.size == (old flow.expected).size
  claim identical(flow.supplied, old flow.supplied)

  shown = stream.of_meter(meter, components, () => mixture.of_junction_meter(meter.kg, flow))
  believed = without_faint(shown, flow.expected)
  correct(edit flow.expected, believed)
  reduce_doubt(edit flow.doubt, meter)
  stream.by_component([believed], components.size)
}

// Less than a tenth of what's expected of a component is ignored too, since it would count as very
// sure.
fn without_faint(take reading: Stream, expected: Stream) -> Stream {
  for c, kg in stream.masses_of(expected) {
    if reading[c] is some(part) and 10.0 * part.kg < kg * (1.0 - float_error) { reading[c] = none }
  }

  reading
}

// A meter can't add a component that no field supplied.
fn correct(edit expected: [Estimate?], believed: Stream) {
  for c, edit part in expected {
    if edit part is some(estimate) and believed[c] is some(reading) {
      estimate = estimate.combine(reading)
    }
  }
}

// A meter has already corrected much of the error behind it, so less is left for the next to find.
fn reduce_doubt(edit doubt: [F64], meter: Meter) {
  if meter.kg == 0 { return }
  own = Estimate.measured(F64(meter.kg), F64(meter.uncertainty_percent)).variance
  kept = own / (own + doubt.sum())
  for edit part in doubt { part *= kept }
}
