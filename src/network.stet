// The pipe network as a tree, with the terminal at its root and the fields at its leaves.
import ./period { Field, Junction, Period }
import ./problem { Problem, place }

pub type Site = terminal(name: Text) | junction(Junction) | field(Field)

pub fn Site.name(self) -> Str {
  match self {
    :terminal(name) => name
    :junction(junction) => junction.name
    :field(field) => field.name
  }
}

pub fn Site.place(self) -> Text {
  match self {
    :terminal(name) => place("terminal", name)
    :junction(junction) => place("junction", junction.name)
    :field(field) => place("field", field.name)
  }
}

// The nodes in `first_inlet..end_inlet` flow into this one. The terminal is its own `downstream`.
pub data Node { site: Site, downstream: Size, first_inlet: Size, end_inlet: Size }

// The terminal is node 0, and the others are numbered outward from it, a level at a time. So a node
// comes before its inlets, and each node's inlets directly follow those of the node before it.
pub type Network { pub readonly nodes: List<Node> }
  where nodes.size > 0 and nodes[0].site is :terminal(_) and every at, node in nodes {
    at < node.first_inlet <= node.end_inlet <= nodes.size
      and node.first_inlet == (if at == 0 { 1 } else { nodes[at - 1].end_inlet })
      and (at == 0 or node.downstream < at)
      and (node.site is not :field(_) or node.first_inlet == node.end_inlet)
      and every inlet in node.first_inlet..node.end_inlet { nodes[inlet].downstream == at }
  }

// Whether the stream that starts at node `source` reaches node `at` on its way to shore.
pub spec fn Network.passes_through(self, source: Int, at: Int) -> Bool {
  decreases max(source, 0)

  if source == at { return true }
  0 < source < @nodes.size and @passes_through(@nodes[source].downstream, at)
}

// A flag for each node, which says whether its stream passes through node `at`.
pub fn Network.upstream_of(self, at: Size) -> List<Bool> {
  claim result.size == @nodes.size
  claim every source, flag in result { flag == @passes_through(source, at) }

  var flags = List<Bool>()
  for source, node in @nodes {
    flags.push(source == at or (source > 0 and flags[node.downstream]))
  }

  flags
}

pub fn Network.new(period: Period) -> Network {
  var waiting = inlets_by_name(period)
  var nodes: List<Node> = [
    Node { site: :terminal(period.terminal.name), downstream: 0, first_inlet: 0, end_inlet: 0 },
  ]
  var at = 0
  while at < nodes.size {
    nodes[at].first_inlet = nodes.size
    for site in waiting.swap_remove(nodes[at].site.name()) else [] {
      nodes.push(Node { site, downstream: at, first_inlet: 0, end_inlet: 0 })
    }

    nodes[at].end_inlet = nodes.size
    at += 1
  }

  if period.junctions.first_where(junction => waiting.has(junction.name)) is some(cut_off) {
    fail Problem { place: place("junction", cut_off.name), fault: :never_ashore }
  }

  Network { nodes }
}

// Lists what flows into the terminal and into each junction: first junctions, and then fields.
fn inlets_by_name(period: Period) -> Map<Text, List<Site>> {
  var inlets = Map<Text, List<Site>>(), names = Set<Text>()
  inlets[period.terminal.name] = []
  names.add(period.terminal.name)
  for junction in period.junctions { inlets[junction.name] = [] }

  pipes = period.junctions.map(junction => (Site.junction(junction), junction.flows_to))
    + period.fields.map(field => (Site.field(field), field.flows_to))
  for (site, flows_to) in take pipes {
    if names.has(site.name()) {
      fail Problem { place: site.place(), fault: :repeated_name(site.name()) }
    }

    names.add(site.name())
    edit sites = inlets.get(flows_to)
      else fail Problem { place: site.place(), fault: :unknown_destination(flows_to) }
    sites.push(site)
  }

  inlets
}
