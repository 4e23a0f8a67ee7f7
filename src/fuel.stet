// Charges one component of each compressor's fuel to the streams that passed through it.
import ./mass { Kg, draw }
import ./network { Network }

// The compressor is a node's number.
pub data Charge { compressor: Size, kg: Kg }

// What has become of one node's production so far. The charges are in the order of the flow.
pub data Parcel { charges: List<Charge>, left: Kg }

pub spec fn charged_by(charges: [Charge], compressor: Int) -> Int {
  charges.sum(charge => if charge.compressor == compressor { charge.kg } else { 0 })
}

pub spec fn is_on_route(charges: [Charge], network: Network, source: Int) -> Bool {
  every charge in charges { network.passes_through(source, charge.compressor) }
}

// `produced`, `fuel` and the result are by node. A stream pays in proportion to what it has left
// when it reaches the compressor.
pub fn charge_fuel(network: Network, produced: [Kg], fuel: [Kg]) -> List<Parcel> {
  require produced.size == fuel.size == network.nodes.size
  claim result.size == produced.size
  claim every source, parcel in result {
    parcel.left + parcel.charges.sum(charge => charge.kg) == produced[source]
      and is_on_route(parcel.charges, network, source)
  }

  claim every at, kg in fuel { result.sum(parcel => charged_by(parcel.charges, at)) == kg }

  var parcels = produced.map(kg => Parcel { charges: [], left: kg })

  // Higher numbers are further upstream, so each stream meets its compressors in order.
  for at, kg in reverse fuel {
    invariant every other in 0..fuel.size {
      parcels.sum(parcel => charged_by(parcel.charges, other))
        == if other >= at { fuel[other] } else { 0 }
    }

    if kg > 0 { burn(edit parcels, network.upstream_of(at), at, kg) }
  }

  parcels
}

fn burn(edit parcels: List<Parcel>, is_passing: [Bool], compressor: Size, kg: Kg) {
  require is_passing.size == parcels.size
  claim parcels.size == (old parcels).size
  claim every i, before in old parcels {
    parcels[i].left + parcels[i].charges.sum(charge => charge.kg)
        == before.left + before.charges.sum(charge => charge.kg)
      and every charge in parcels[i].charges {
        before.charges.has(charge) or (is_passing[i] and charge.compressor == compressor)
      }
  }

  claim every other: Int {
    parcels.sum(parcel => charged_by(parcel.charges, other))
      == (old parcels).sum(parcel => charged_by(parcel.charges, other))
        + if other == compressor { kg } else { 0 }
  }

  var passing: List<Kg> =
    List.filled_by(parcels.size, i => if is_passing[i] { parcels[i].left } else { 0 })
  for i, share in draw(edit passing, kg) {
    if share == 0 { continue }
    parcels[i].left -= share
    parcels[i].charges.push(Charge { compressor, kg: share })
  }
}
