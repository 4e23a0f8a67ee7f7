// Periods for the tests of every module.
import json
import ./composition { Composition, Percent }
import ./estimate { Estimate }
import ./period { Period }

pub const day_json: [u8] = embed "../examples/day.json"

// Alder and Birch flow through the compressor at North hub, and join Cedar at Tee.
pub fn day() -> Period { json.decode_strict<Period>(day_json) }

pub fn pure(component: Str) -> Composition {
  var percents = Map<Text, Percent>()
  percents[component] = 100
  :mass_percent(percents)
}

// Shows estimates to the nearest kilogram, as in "100±3 none".
pub fn show(estimates: [Estimate?]) -> Text {
  estimates
    .map(part => {
      estimate = part else return "none"
      "{estimate.kg.round()}±{estimate.variance.sqrt().round()}"
    })
    .join(" ")
}
