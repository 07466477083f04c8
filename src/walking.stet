// How far it is to walk from one plot to another. Residents choose where to go by this measure, and
// rafts move by it too.
import graph
import ./districts { District, Plot, district_of, plot_count }
import ./position { Position }

// Going to the next plot takes one step, but climbing to a raft that touches takes this many.
pub const climbing_steps = 4

// The ways between neighboring plots, each with its length in steps.
pub type Paths { network: graph.Network, lengths: List<u32> }

pub fn Paths.new(position: Position) -> Paths {
  var edges = List<(Int, Int)>(), lengths = List<u32>()
  for bridge in position.bridges {
    span = bridge.span(position.layout) else panic("a bridge that breaks is removed")
    edges.push((bridge.from, bridge.to))
    lengths.push(u32(span.size + 1))
  }

  for a in 0..plot_count {
    for b in 0..a {
      if not position.layout.are_adjacent(a, b) { continue }
      edges.push((a, b))
      lengths.push(if district_of(a) == district_of(b) { 1 } else { climbing_steps })
    }
  }

  network = graph.Network.undirected(plot_count, edges) else panic("each edge joins two plots")
  Paths { network, lengths }
}

// The shortest walks from every plot to one place.
pub type Walks { shortest: graph.ShortestPaths }

pub fn Paths.walks_to(self, place: Plot) -> Walks {
  Walks { shortest: @network.shortest_paths([place], @lengths) }
}

pub fn Walks.steps_from(self, home: Plot) -> Int {
  @shortest.cost(home) else panic("the city is in one piece")
}

// Adds up the walks from each of a district's households.
pub fn Walks.total_from(self, district: District) -> Int {
  districts.plots_of(district).sum(home => @steps_from(home))
}

// Returns the plots on the way, including both ends.
pub fn Walks.route_from(self, home: Plot) -> List<Plot> {
  path = @shortest.path(home) else panic("the city is in one piece")
  path.nodes.reversed().map(node => Plot(node))
}

// ## For claims

// The steps from one plot to another, in a form that a claim can add up.
pub spec fn distance(position: Position, home: Plot, place: Plot) -> Int {
  steps_unless_panic(position, home, place) else 0
}

// This never really returns none. The prover won't suppose that a call inside a `sum` returns, but
// it can still use one whose result is optional, by taking a panic as none.
fn steps_unless_panic(position: Position, home: Plot, place: Plot) -> Int? {
  Paths(position).walks_to(place).steps_from(home)
}
