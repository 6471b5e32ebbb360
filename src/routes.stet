// Finds the smell's quickest routes.
import graph
import ./evidence { Hop }
import ./household { Way }

pub type Atlas { network: graph.Network, costs: List<u32>, place_count: Size }

pub fn Atlas.new(place_count: Size, ways: [Way]) -> Atlas {
  edges = ways.map(way => (Int(way.a), Int(way.b)))
  network = graph.Network.undirected(place_count, edges) else panic("a way leads to no place")
  Atlas { network, costs: ways.map(way => way.seconds), place_count }
}

// Returns none if no route joins the hop's rooms, however slowly.
pub fn Atlas.quickest_seconds(self, hop: Hop) -> Int? {
  path = try @network.shortest_path(hop.from, hop.to, @costs)
  path.cost
}

// Returns the quickest route, as positions among the ways, if that's quick enough.
pub fn Atlas.route_for(self, hop: Hop) -> List<Size>? {
  path = try @network.shortest_path(hop.from, hop.to, @costs)
  if path.cost > hop.seconds { return none }
  path.edges.map(edge => Size(edge))
}

// Of these hops, which all end in one room, finds the first of those with the quickest route that's
// quick enough. Returns its position and that route.
pub fn Atlas.nearest(self, hops: [Hop]) -> (Size, List<Size>)? {
  require every hop in hops { hop.from < @place_count and hop.to < @place_count }

  // One hop needs no search of the whole house.
  if hops.size == 1 { return (0, try @route_for(hops[0])) }
  times = @times_for(hops)
  at = try hops.find_min_by(hop => (times[hop.from] > hop.seconds, times[hop.from]))
  (at, try @route_for(hops[at]))
}

// How long the smell takes from each place to the room where these hops all end. Places that are
// too far for any of them count as one second late.
pub fn Atlas.times_for(self, hops: [Hop]) -> List<Size> {
  // allow(slow-guard): the list that it checks has one item
  paths = @network.shortest_paths([hops[0].to], @costs)
  late = (hops.map(hop => hop.seconds).max() else panic("there's a hop")) + 1
  List.filled_by(@place_count, place => Size(min(paths.cost(place) else late, late)))
}
