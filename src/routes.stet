// Finds the smell's quickest routes.
import graph
import ./evidence { Hop }
import ./household { Way }

pub type Atlas { network: graph.Network, costs: List<u32>, place_count: Size }

pub fn Atlas.new(place_count: Size, ways: [Way]) -> Atlas {
  edges = ways.map(way => (Int(way.a), Int(way.b)))
  network = graph.Network.undirected(place_count, edges) else panic("a way leads to no place")
  Atlas { network, costs: ways.map(way => way.seconds), place_count }
}

// Returns none if no route joins the hop's rooms, however slowly.
pub fn Atlas.quickest_seconds(self, hop: Hop) -> Int? {
  path = try @network.shortest_path(hop.from, hop.to, @costs)
  path.cost
}

// Returns the quickest route, as positions among the ways, if that's quick enough.
pub fn Atlas.route_for(self, hop: Hop) -> List<Size>? {
  path = try @network.shortest_path(hop.from, hop.to, @costs)
  if path.cost > hop.seconds { return none }
  path.edges.map(edge => Size(edge))
}

// How soon the smell can be in each place. All that it can't reach in time count as one second
// late.
pub fn Atlas.earliest_times(self, hop: Hop) -> List<u32> {
  // allow(slow-guard): the list that it checks has one item
  paths = @network.shortest_paths([hop.from], @costs)
  late = hop.seconds + 1
  List.filled_by(@place_count, place => u32(min(paths.cost(place) else late, late)))
}
