// Periods for the tests of every module.
import json
import ./composition { Composition, Percent }
import ./estimate { Estimate }
import ./period { Period }

pub const day_json: [u8] = embed "../examples/day.json"

// Alder and Birch flow through the compressor at North hub, and join Cedar at Tee.
pub fn day() -> Period { json.decode_strict<Period>(day_json) }

pub const two_fields_json: [u8] = embed "../examples/two_fields.json"

// Small enough to work by hand. East reads 1000 ± 10 kg and burns 100 kg, and West reads 1000 ± 20.
// That leaves 1900 kg, but 1850 landed, so East loses 10 kg and West loses 40.
pub fn two_fields() -> Period { json.decode_strict<Period>(two_fields_json) }

pub fn pure(component: Str) -> Composition {
  var percents = Map<Text, Percent>()
  percents[component] = 100
  :mass_percent(percents)
}

// Shows estimates to the nearest kilogram, as in "100±3 none".
pub fn show(estimates: [Estimate?]) -> Text {
  estimates
    .map(part => {
      estimate = part else return "none"
      "{estimate.kg.round()}±{estimate.variance.sqrt().round()}"
    })
    .join(" ")
}
