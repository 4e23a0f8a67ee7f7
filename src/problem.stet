// The reasons why a period can't be allocated.
import json

pub type Fault =
  | unknown_component(Text)
  | no_molar_mass(Text)
  | composition_total(percent: Text)
  | repeated_name(Text)
  | unnamed_owner
  | owners_total(percent: Text)
  | too_much
  | untested
  | no_composition
  | no_flowing_well
  | unknown_destination(Text)
  | never_ashore
  | failed_field_meter(kg: Int, tested_kg: Int)
  | failed_junction_meter(kg: Int, upstream_kg: Int)
  | no_opening
  | no_stock_reading
  | not_in_period(kind: Text)
  | repeated_holding
  | no_gas_to_burn
  | unsupplied(component: Text, kg: Int)
  | short_stock(component: Text, kg: Int, opening_kg: Int)
  | over_allowance(component: Text, kg: Int, read_kg: Int, opening_kg: Int)

// `place` says where the fault is, as in `field "Alder", well "A1"`.
pub data Problem { place: Text, fault: Fault }

pub fn place(kind: Str, name: Str) -> Text { "{kind} {json.quote(name)}" }

pub fn Problem.message(self) -> Text { "{@place}: {@fault.message()}" }

fn Fault.message(self) -> Text {
  match self {
    :unknown_component(name) => "{json.quote(name)} isn't in the list of components"
    :no_molar_mass(name) => "a composition by moles needs the molar mass of {json.quote(name)}"
    :composition_total(percent) => "a composition adds up to {percent}%, which is too far from 100%"
    :repeated_name(name) => "the name {json.quote(name)} is used twice"
    :unnamed_owner => "an owner has no name"
    :owners_total(percent) => "the owners' shares add up to {percent}%, and not to 100%"
    :too_much => "the masses add up to more than a billion tonnes"
    :untested => "the well was open, but has no test"
    :no_composition => "the field has no meter, so the test needs a composition"
    :no_flowing_well => "its meters show a flow, but every well was closed or tested dry"
    :unknown_destination(name) =>
      "it flows to {json.quote(name)}, which isn't a junction or the terminal"
    :never_ashore => "its flow goes round a loop, and never reaches the terminal"
    :failed_field_meter(kg, tested_kg) => "its meters read {kg.with_commas()} kg, "
      + "less than a tenth of the {tested_kg.with_commas()} kg that its well tests show, "
      + "so a meter may have failed"
    :failed_junction_meter(kg, upstream_kg) =>
      "its meter and the fuel burned up to there come to {kg.with_commas()} kg, "
        + "less than a tenth of the {upstream_kg.with_commas()} kg that the fields behind it read, "
        + "so the meter may have failed"
    :no_opening => "it has a `stock` reading, but no opening stock was given"
    :no_stock_reading => "an opening stock was given, but it has no `stock` reading"
    :not_in_period(kind) => "the period has no such {kind}"
    :repeated_holding => "the entry is repeated"
    :no_gas_to_burn => "it burned fuel, but the readings show no gas reaching it"
    :unsupplied(name, kg) => unsupplied(name, kg)
    :short_stock(name, kg, opening_kg) => "{unsupplied(name, kg)}, "
      + "and the {opening_kg.with_commas()} kg in the opening stock doesn't cover the products"
    :over_allowance(name, kg, read_kg, opening_kg) => {
      stock = if opening_kg == 0 {
        ""
      } else {
        ", plus the {opening_kg.with_commas()} kg in the opening stock"
      }

      "{kg.with_commas()} kg of {json.quote(name)} landed, "
        + "more than ten times the {read_kg.with_commas()} kg that the fields read{stock}"
    }
  }
}

fn unsupplied(component: Str, kg: Int) -> Text {
  "{kg.with_commas()} kg of {json.quote(component)} was measured here, but no field upstream supplied any"
}
