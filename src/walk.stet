// Puts numbered sites in order, outward from site 0 and a level at a time.

// `order` has the sites that were reached, and `positions` has each site's place in it, or 0 if it
// wasn't reached. The sites at `first(at)..ends[at]` flow into the one at `at`.
pub data Walk { order: List<Size>, positions: List<Size>, ends: List<Size> }

pub spec fn first_inlet(ends: [Size], at: Int) -> Int {
  if 0 < at <= ends.size { ends[at - 1] } else { 1 }
}

// `order` and `positions` undo each other.
pub spec fn Walk.is_numbering(self, site_count: Int) -> Bool {
  @positions.size == site_count > 0
    and @order.size > 0
    and @order[0] == 0
    and every at, site in @order { site < site_count and @positions[site] == at }
    and every site, at in @positions { at < @order.size and (at == 0 or @order[at] == site) }
}

// `outlets` says where each site flows to. Site 0's is ignored.
pub fn walk_outward(outlets: [Size]) -> Walk {
  proved require outlets.size > 0 and every outlet in outlets { outlet < outlets.size }
  claim result.is_numbering(outlets.size) and result.ends.size == result.order.size
  claim every at, end in result.ends {
    at < first_inlet(result.ends, at) <= end <= result.order.size
      and every inlet in first_inlet(result.ends, at)..end {
        outlets[result.order[inlet]] == result.order[at]
      }
  }

  claim every at in 1..result.order.size {
    downstream = result.positions[outlets[result.order[at]]]
    downstream < at and first_inlet(result.ends, downstream) <= at < result.ends[downstream]
  }

  inlets = inlets_of(outlets)
  var walk = Walk { order: [0], positions: List.filled(outlets.size, 0), ends: [] }
  while walk.ends.size < walk.order.size {
    invariant first_inlet(walk.ends, walk.ends.size) == walk.order.size

    // A site is only reached from where it flows to, so none is reached twice.
    invariant every at in 1..walk.order.size {
      downstream = walk.positions[outlets[walk.order[at]]]
      downstream < walk.ends.size
        and walk.order[downstream] == outlets[walk.order[at]]
        and first_inlet(walk.ends, downstream) <= at < walk.ends[downstream]
    }

    walk.reach(inlets[walk.order[walk.ends.size]])
    walk.ends.push(walk.order.size)
  }

  walk
}

fn Walk.reach(edit self, sites: [Size]) {
  proved require @is_numbering(@positions.size) and sites.all_distinct(site => site)
  proved require every site in sites { 0 < site < @positions.size and @positions[site] == 0 }
  claim @is_numbering((old @positions).size) and @order == old @order + sites and @ends == old @ends

  for site in sites {
    @positions[site] = @order.size
    @order.push(site)
  }
}

// The sites that flow into each site, in order.
fn inlets_of(outlets: [Size]) -> List<List<Size>> {
  proved require every outlet in outlets { outlet < outlets.size }
  claim result.size == outlets.size
  claim every outlet, sites in result {
    sites.all_distinct(site => site)
      and every site in sites { 0 < site < outlets.size and outlets[site] == outlet }
  }

  var inlets = List.filled(outlets.size, List<Size>())
  for next in 1..outlets.size {
    invariant every outlet, sites in inlets {
      sites.all_distinct(site => site)
        and every site in sites { 0 < site < next and outlets[site] == outlet }
    }

    inlets[outlets[next]].push(next)
  }

  inlets
}
