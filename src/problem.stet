// The reasons why a period can't be allocated.
import json

pub type Fault = unknown_component(Text) | no_molar_mass(Text) | composition_total(percent: Text)

// `place` says where the fault is, as in `field "Alder", well "A1"`.
pub data Problem { place: Text, fault: Fault }

pub fn Problem.message(self) -> Text { "{@place}: {@fault.message()}" }

fn Fault.message(self) -> Text {
  match self {
    :unknown_component(name) => "{json.quote(name)} isn't in the list of components"
    :no_molar_mass(name) => "a composition by moles needs the molar mass of {json.quote(name)}"
    :composition_total(percent) => "a composition adds up to {percent}%, which is too far from 100%"
  }
}
