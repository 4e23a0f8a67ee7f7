// What a field's meters and well tests say that it put into the pipeline.
import ./composition { Component }
import ./estimate { Estimate, float_error }
import ./mass { Kg }
import ./period { Field, FieldMeter, Period, Well, WellTest, max_kg }
import ./stream { Stream }

// Whether the field's own measurements show any of the component.
pub spec fn has_supplied(field: Field, component: Component) -> Bool {
  if field.meters.is_empty() {
    any well in field.wells { was_tested_with(well, component) }
  } else {
    any meter in field.meters { meter.kg > 0 and meter.composition.shows(component) }
  }
}

spec fn was_tested_with(well: Well, component: Component) -> Bool {
  well.hours_open > 0
    and well.test is some(tested)
    and tested.kg_per_hour > 0
    and tested.composition is some(composition)
    and composition.shows(component)
}

// A stream for each of the field's meters, or if it has none, for each of its wells.
fn measurements(field: Field, components: [Component]) -> List<Stream> {
  claim every measured in result { measured.size == components.size }
  claim every c, component in components {
    result.any(measured => measured[c] is not none) == has_supplied(field, component)
  }

  if field.meters.is_empty() {
    return field.wells.map(well => analyzed_well(well, components))
  }

  field.meters.map(meter => metered(meter, components))
}

// For each component, the measurements that show it. They're kept apart, since a vague one can run
// out of gas to give while the field's surer ones still have some.
pub fn field_readings(field: Field, components: [Component]) -> List<List<Estimate>> {
  claim result.size == components.size
  claim every c, component in components { result[c].is_empty() != has_supplied(field, component) }

  stream.by_component(measurements(field, components), components.size)
}

pub fn field_stream(field: Field, components: [Component]) -> Stream {
  claim result.size == components.size
  claim every c, component in components {
    (result[c] is not none) == has_supplied(field, component)
  }

  stream.merge(measurements(field, components), components.size)
}

// What the fields together read of each component, to the nearest kilogram, with a half rounded up.
// It stops at the most that a period can land.
pub fn total_read(period: Period) -> List<Kg> {
  claim result.size == period.components.size

  masses = period.fields.map(field => stream.masses_of(field_stream(field, period.components)))
  stream.add_up(masses, period.components.size)
    .map(kg => { (kg * (1.0 + float_error)).round().to_int_clamped(0, max_kg) })
}

// The mixtures of the field's measurements, each weighted by the square of its uncertainty.
pub fn field_doubt(field: Field, components: [Component]) -> List<F64> {
  doubts = measurements(field, components).map(measured => stream.doubt_of(measured))
  stream.add_up(doubts, components.size)
}

// For each component, what each of the field's wells gave of it, by the well's test.
pub fn well_estimates(field: Field, components: [Component]) -> List<List<Estimate?>> {
  claim result.size == components.size
  claim every estimates in result {
    estimates.size == field.wells.size and every w, well in field.wells {
      if well.hours_open == 0 { estimates[w] is none }
    }
  }

  // All that the field supplied has a well to be traced to.
  claim every c, component in components {
    if field.has_source() and has_supplied(field, component) {
      result[c].any(well => well is not none)
    }
  }

  supplied = field_stream(field, components)
  like_field = field.wells.map(well => assumed_well(well, supplied))
  as_tested = field.wells.map(well => {
    if well.test?.composition is none {
      assumed_well(well, supplied)
    } else {
      analyzed_well(well, components)
    }
  })

  List.filled_by(components.size, c => {
    // The meters may show a component that no well's analysis does. It still came from these wells.
    wells = if as_tested.any(well => well[c] is not none) { as_tested[..] } else { like_field[..] }
    wells.map(well => well[c])
  })
}

pub fn tested_kg(well: Well, tested: WellTest) -> F64 {
  F64(tested.kg_per_hour) * F64(well.hours_open)
}

fn metered(meter: FieldMeter, components: [Component]) -> Stream {
  claim result.size == components.size
  claim every c, component in components {
    (result[c] is not none) == (meter.kg > 0 and meter.composition.shows(component))
  }

  if meter.kg == 0 { return stream.nothing(components.size) }
  stream.analyzed(F64(meter.kg), meter.uncertainty_percent, meter.composition, components)
}

fn analyzed_well(well: Well, components: [Component]) -> Stream {
  claim result.size == components.size
  claim every c, component in components {
    (result[c] is not none) == was_tested_with(well, component)
  }

  tested = well.flowing_test() else return stream.nothing(components.size)
  composition = tested.composition else return stream.nothing(components.size)
  stream.analyzed(tested_kg(well, tested), tested.uncertainty_percent, composition, components)
}

fn assumed_well(well: Well, supplied: Stream) -> Stream {
  claim result.size == supplied.size
  claim every c, part in supplied {
    (result[c] is not none) == (well.is_flowing() and part is not none)
  }

  tested = well.flowing_test() else return stream.nothing(supplied.size)
  stream.like(tested_kg(well, tested), tested.uncertainty_percent, supplied)
}
