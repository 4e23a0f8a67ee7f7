// What the readings upstream say is in a pipe.
import ./composition { Component }
import ./period { Field }
import ./stream { Stream }
import ./supply { field_doubt, field_stream }

// Each list is by component.
pub data Flow {
  // The best estimate, after fuel and junction meters.
  expected: Stream,

  // What the fields read, before either.
  supplied: Stream,

  // It's in proportion to the mixture that an error in `expected` is likely to have, and adds up to
  // the square of its uncertainty.
  doubt: List<F64>,
}

pub fn Flow.of_field(field: Field, components: [Component]) -> Flow {
  supplied = field_stream(field, components)
  Flow { expected: supplied, supplied, doubt: field_doubt(field, components) }
}

// For each component, whether a field upstream supplied any.
pub fn Flow.is_supplied(self) -> List<Bool> { stream.carried(@supplied) }
