// The pipe network as a tree, with the terminal at its root and the fields at its leaves.
part proofs/network

import ./period { Field, Junction, Period }
import ./problem { Problem, place }
import ./walk { walk_outward }

pub type Site = terminal(name: Text) | junction(Junction) | field(Field)

pub fn Site.name(self) -> Str {
  match self {
    :terminal(name) => name
    :junction(junction) => junction.name
    :field(field) => field.name
  }
}

// The terminal counts as flowing to itself.
pub fn Site.flows_to(self) -> Str {
  match self {
    :terminal(name) => name
    :junction(junction) => junction.flows_to
    :field(field) => field.flows_to
  }
}

pub fn Site.is_fuel_exempt(self) -> Bool { self is :field(field) and field.fuel_exempt }

pub fn Site.place(self) -> Text {
  match self {
    :terminal(name) => place("terminal", name)
    :junction(junction) => place("junction", junction.name)
    :field(field) => place("field", field.name)
  }
}

// The nodes in `first_inlet..end_inlet` flow into this one. The terminal is its own `downstream`.
pub data Node { site: Site, downstream: Size, first_inlet: Size, end_inlet: Size }

// The terminal is node 0, and the others are numbered outward from it, a level at a time. So a node
// comes before its inlets, and each node's inlets directly follow those of the node before it.
// `junction_nodes` and `field_nodes` have the node of each of the period's junctions and fields.
// `tie_ranks` is by node, and has the order in which fields get a tied kilogram.
pub type Network {
  pub readonly nodes: List<Node>,
  pub readonly junction_nodes: List<Size>,
  pub readonly field_nodes: List<Size>,
  pub readonly tie_ranks: List<Size>,
}
  claim @nodes.size > 0 and @nodes[0].site is :terminal(_) and every at, node in @nodes {
    at < node.first_inlet <= node.end_inlet <= @nodes.size
      and node.first_inlet == (if at == 0 { 1 } else { @nodes[at - 1].end_inlet })
      and (at == 0 or node.downstream < at)
      and (node.site is not :field(_) or node.first_inlet == node.end_inlet)
      and every inlet in node.first_inlet..node.end_inlet { @nodes[inlet].downstream == at }
  }

// The nodes are the period's terminal, junctions and fields, once each, and joined as it says.
pub spec fn Network.follows(self, period: Period) -> Bool {
  @nodes[0].site.name() == period.terminal.name
    and @nodes.all_distinct(node => node.site.name())
    and @junction_nodes.size == period.junctions.size
    and @field_nodes.size == period.fields.size
    and @field_nodes.all_distinct(at => at)
    and every j, at in @junction_nodes {
      at < @nodes.size and identical(@nodes[at].site, :junction(period.junctions[j]))
    }
    and every f, at in @field_nodes {
      at < @nodes.size and identical(@nodes[at].site, :field(period.fields[f]))
    }
    and every at in 1..@nodes.size {
      next = @nodes[@nodes[at].downstream]
      (@junction_nodes.has(at) or @field_nodes.has(at))
        and next.site.name() == @nodes[at].site.flows_to()
        and next.first_inlet <= at < next.end_inlet
    }
}

pub spec fn Network.name(self, at: Int) -> Str {
  if @nodes.get(at) is some(node) { node.site.name() } else { "" }
}

// Whether the stream that starts at node `source` reaches node `at` on its way to shore.
pub spec fn Network.passes_through(self, source: Int, at: Int) -> Bool {
  decreases max(source, 0)

  if source == at { return true }
  0 < source < @nodes.size and @passes_through(@nodes[source].downstream, at)
}

// A flag for each node, which says whether its stream passes through node `at`.
pub fn Network.upstream_of(self, at: Size) -> List<Bool> {
  claim result.size == @nodes.size
  claim every source, flag in result { flag == @passes_through(source, at) }

  var flags = List<Bool>()
  for source, node in @nodes {
    flags.push(source == at or (source > 0 and flags[node.downstream]))
  }

  flags
}

// Each amount starts at its node in `sources`. Returns, by node, the total that passes through it.
pub fn Network.totals_upstream(self, sources: [Size], amounts: [i128]) -> List<i128> {
  require sources.size == amounts.size
  claim result.size == @nodes.size and every at, total in result {
    total == range_list(0, sources.size)
      .sum(i => if @passes_through(sources[i], at) { amounts[i] } else { 0 })
  }

  var totals = List.filled(@nodes.size, i128(0))
  for done, source in sources {
    invariant totals.size == @nodes.size and every at, total in totals {
      total == range_list(0, done).sum(i => if sources[i] == at { amounts[i] } else { 0 })
    }

    totals[source] += amounts[done]
  }

  for next in reverse 1..@nodes.size {
    invariant totals.size == @nodes.size
      and every at, total in totals { total == @total_reached(sources, amounts, at, next) }

    proof totals_pass_on(self, sources, amounts, next)
    totals[@nodes[next].downstream] += totals[next]
  }

  proof all_have_reached(self)
  totals
}

pub fn Network.new(period: Period) -> Network {
  claim if succeeds { result.follows(period) }

  sites = sites_of(period)
  outlets = find_outlets(sites)
  walked = walk_outward(outlets)
  for s in 1..sites.size {
    if walked.positions[s] == 0 {
      fail Problem { place: sites[s].place(), fault: :never_ashore }
    }
  }

  nodes = List.filled_by(walked.order.size, at => Node {
    site: sites[walked.order[at]],
    downstream: walked.positions[outlets[walked.order[at]]],
    first_inlet: if at == 0 { 1 } else { walked.ends[at - 1] },
    end_inlet: walked.ends[at],
  })

  prove every at, node in nodes {
    if node.first_inlet < node.end_inlet {
      outlets[walked.order[node.first_inlet]] == walked.order[at] and node.site is not :field(_)
    }
  }

  first_field = 1 + period.junctions.size
  field_nodes = copy walked.positions[first_field..]
  Network {
    tie_ranks: rank_fields(nodes, field_nodes),
    nodes,
    junction_nodes: copy walked.positions[1..first_field],
    field_nodes,
  }
}

// Numbers the fields, by node, nearest to shore first and then as listed. The nodes' own order
// won't do, since within a level it follows their junctions'. Other nodes never have a share.
fn rank_fields(nodes: [Node], field_nodes: [Size]) -> List<Size> {
  var pipes_to_shore: List<Size> = [0]
  for node in nodes[1..] { pipes_to_shore.push(pipes_to_shore[node.downstream] + 1) }

  var ranks = List.filled(nodes.size, Size(0))
  for rank, at in field_nodes.sorted_by(node => pipes_to_shore[node]) { ranks[at] = rank }
  ranks
}

fn sites_of(period: Period) -> List<Site> {
  claim result.size == 1 + period.junctions.size + period.fields.size
  claim result[0] is :terminal(name) and name == period.terminal.name
  claim every j, junction in period.junctions { identical(result[1 + j], :junction(junction)) }
  claim every f, field in period.fields {
    identical(result[1 + period.junctions.size + f], :field(field))
  }

  terminal: List<Site> = [:terminal(period.terminal.name)]
  terminal
    + period.junctions.map(junction => Site.junction(junction))
    + period.fields.map(field => Site.field(field))
}

// For each site, the position of the one that it flows to.
fn find_outlets(sites: [Site]) -> List<Size> {
  claim if succeeds {
    sites.all_distinct(site => site.name())
      and result.size == sites.size
      and every s, outlet in result {
        outlet < sites.size
          and sites[outlet].name() == sites[s].flows_to()
          and sites[outlet] is not :field(_)
      }
  }

  var destinations = Map<Text, Size>()
  for s, site in sites {
    invariant every name, known in destinations {
      known < sites.size and sites[known].name() == name and sites[known] is not :field(_)
    }

    if site is not :field(_) { destinations[site.name()] = s }
  }

  var outlets = List<Size>(), names = Set<Text>()
  for done, site in sites {
    invariant outlets.size == done and every s, outlet in outlets {
      outlet < sites.size
        and sites[outlet].name() == sites[s].flows_to()
        and sites[outlet] is not :field(_)
    }

    if names.has(site.name()) {
      fail Problem { place: site.place(), fault: :repeated_name(site.name()) }
    }

    names.add(site.name())
    outlet = destinations.get(site.flows_to())
      else fail Problem { place: site.place(), fault: :unknown_destination(site.flows_to()) }
    outlets.push(outlet)
  }

  outlets
}
