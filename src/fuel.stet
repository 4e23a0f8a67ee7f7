// Charges one component of each compressor's fuel to the streams that passed through it.
part proofs/fuel

import ./mass { Kg, Ties, draw }
import ./network { Network }

// The compressor is a node's number.
pub data Charge { compressor: Size, kg: Kg }

// What has become of one node's production so far. The charges are in the order of the flow.
pub data Parcel { charges: List<Charge>, left: Kg }

pub spec fn charged_by(charges: [Charge], compressor: Int) -> Int {
  charges.sum(charge => if charge.compressor == compressor { charge.kg } else { 0 })
}

pub spec fn is_on_route(charges: [Charge], network: Network, source: Int) -> Bool {
  every charge in charges { network.passes_through(source, charge.compressor) }
}

// The charges took all that was produced, and none was made nearer to shore than node `at`.
pub spec fn is_burned_by(charges: [Charge], produced: Int, at: Int) -> Bool {
  charges.sum(charge => charge.kg) == produced
    and every charge in charges { charge.compressor >= at }
}

// An exempt stream is only charged where every paying one that passes is used up. The lists are by
// node.
pub spec fn spares_exempt(network: Network, produced: [Kg], charges: [List<Charge>]) -> Bool {
  produced.size == charges.size == network.nodes.size and every source, node in network.nodes {
    not node.site.is_fuel_exempt() or every charge in charges[source] {
      every payer, other in network.nodes {
        other.site.is_fuel_exempt()
          or not network.passes_through(payer, charge.compressor)
          or is_burned_by(charges[payer], produced[payer], charge.compressor)
      }
    }
  }
}

// The total of the amounts, which are by node, at node `at` and upstream of it.
pub spec fn upstream_sum(network: Network, amounts: [Kg], at: Int) -> Int {
  range_list(0, amounts.size).sum(source => {
    if network.passes_through(source, at) { amounts[source] } else { 0 }
  })
}

// No branch of the network burns more than it holds.
pub spec fn covers(network: Network, held: [Kg], fuel: [Kg]) -> Bool {
  every at in 0..fuel.size {
    upstream_sum(network, fuel, at) <= upstream_sum(network, held, at)
  }
}

spec fn left_in(parcels: [Parcel]) -> [Kg] { parcels.map(parcel => parcel.left) }

// `produced`, `fuel` and the result are by node. A stream that isn't exempt pays in proportion to
// what it has left when it reaches the compressor.
pub fn charge_fuel(network: Network, produced: [Kg], fuel: [Kg]) -> List<Parcel> {
  require produced.size == fuel.size == network.nodes.size
  proved require covers(network, produced, fuel)
  claim result.size == produced.size
  claim result.sum(parcel => parcel.left) == produced.sum() - fuel.sum()
  claim every source, parcel in result {
    parcel.left + parcel.charges.sum(charge => charge.kg) == produced[source]
      and is_on_route(parcel.charges, network, source)
  }

  claim every at, kg in fuel { result.sum(parcel => charged_by(parcel.charges, at)) == kg }
  claim spares_exempt(network, produced, result.map(parcel => parcel.charges))

  is_exempt = network.nodes.map(node => node.site.is_fuel_exempt())
  var parcels = produced.map(kg => Parcel { charges: [], left: kg })

  // Higher numbers are further upstream, so each stream meets its compressors in order.
  for at, kg in reverse fuel {
    invariant every other in 0..fuel.size {
      parcels.sum(parcel => charged_by(parcel.charges, other))
        == if other >= at { fuel[other] } else { 0 }
    }

    invariant parcels.size == produced.size and covers(network, left_in(parcels), fuel[..at])
    invariant left_in(parcels).sum() == produced.sum() - fuel[at..].sum()
    invariant every source, parcel in parcels {
      parcel.left + parcel.charges.sum(charge => charge.kg) == produced[source]
        and every charge in parcel.charges { charge.compressor >= at }
    }

    invariant spares_exempt(network, produced, parcels.map(parcel => parcel.charges))

    spec before = left_in(parcels)
    prove kg <= upstream_sum(network, fuel[..at + 1], at) <= upstream_sum(network, before, at)
    if kg > 0 {
      burn(
        edit parcels,
        network.upstream_of(at),
        is_exempt,
        :lowest_rank(network.tie_ranks),
        at,
        kg,
      )
    }

    proof stays_covered(network, before, left_in(parcels), fuel[..at + 1], at)
  }

  parcels
}

fn burn(
  edit parcels: List<Parcel>,
  is_passing: [Bool],
  is_exempt: [Bool],
  ties: Ties,
  compressor: Size,
  kg: Kg,
) {
  require is_passing.size == is_exempt.size == parcels.size
  proved require kg
    <= range_list(0, parcels.size).sum(i => if is_passing[i] { parcels[i].left } else { 0 })
  claim parcels.size == (old parcels).size
  claim left_in(parcels).sum() == left_in(old parcels).sum() - kg
  claim every i, before in old parcels { is_passing[i] or parcels[i].left == before.left }
  claim every i, before in old parcels {
    parcels[i].left + parcels[i].charges.sum(charge => charge.kg)
        == before.left + before.charges.sum(charge => charge.kg)
      and every charge in parcels[i].charges {
        before.charges.has(charge) or (is_passing[i] and charge.compressor == compressor)
      }
  }

  claim every i, before in old parcels { before.left > 0 or parcels[i] == before }
  claim (every i, before in old parcels { not is_exempt[i] or parcels[i] == before })
    or every i, parcel in parcels { is_exempt[i] or not is_passing[i] or parcel.left == 0 }

  claim every other: Int {
    parcels.sum(parcel => charged_by(parcel.charges, other))
      == (old parcels).sum(parcel => charged_by(parcel.charges, other))
        + if other == compressor { kg } else { 0 }
  }

  passing: List<Kg> =
    List.filled_by(parcels.size, i => if is_passing[i] { parcels[i].left } else { 0 })
  shares = divide_fuel(kg, passing, is_exempt, ties)
  for i, share in shares {
    invariant every other: Int {
      parcels.sum(parcel => charged_by(parcel.charges, other))
        == (old parcels).sum(parcel => charged_by(parcel.charges, other))
          + if other == compressor { shares[..i].sum() } else { 0 }
    }

    if share == 0 { continue }
    parcels[i].left -= share
    parcels[i].charges.push(Charge { compressor, kg: share })
  }
}

// What each stream pays of `kg`, out of what it holds. Fuel is always charged in full, so the
// exempt streams pay whatever the others can't cover.
fn divide_fuel(kg: Kg, held: [Kg], is_exempt: [Bool], ties: Ties) -> List<Kg> {
  proved require is_exempt.size == held.size and kg <= held.sum()
  claim result.size == held.size and result.sum() == kg
  claim every i, share in result { share <= held[i] }
  claim (every i, share in result { not is_exempt[i] or share == 0 })
    or every i, share in result { is_exempt[i] or share == held[i] }

  var paying: List<Kg> = List.filled_by(held.size, i => if is_exempt[i] { 0 } else { held[i] })
  if kg <= paying.sum() { return draw(edit paying, kg, ties) }

  var exempt: List<Kg> = List.filled_by(held.size, i => held[i] - paying[i])
  rest = draw(edit exempt, kg - paying.sum(), ties)
  List.filled_by(held.size, i => paying[i] + rest[i])
}
