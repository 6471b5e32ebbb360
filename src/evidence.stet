// What it means for some ways to explain a hop, and checks of the evidence for and against. The
// search that finds the evidence needs no proof, since these have the last word.
import ./household { Way }

// The smell was in one room, and this many seconds later it was in another. Unless the hop is
// exact, that's only the longest that it can have taken.
pub data Hop { from: Size, to: Size, seconds: Int, is_exact: Bool }

// A route lists positions in `ways`. This is the place where it ends, or -1 if some step doesn't
// begin where the one before it ended.
spec fn end_of(ways: [Way], start: Int, route: [Size]) -> Int {
  step = route.last() else return start
  way = ways.get(step) else return -1
  here = end_of(ways, start, route[..route.size - 1])
  if here == way.a { Int(way.b) } else if here == way.b { Int(way.a) } else { -1 }
}

spec fn duration(ways: [Way], route: [Size]) -> Int {
  claim result >= 0

  step = route.last() else return 0
  way = ways.get(step) else return 0
  duration(ways, route[..route.size - 1]) + way.seconds
}

pub spec fn explains(ways: [Way], route: [Size], hop: Hop) -> Bool {
  end_of(ways, hop.from, route) == hop.to and duration(ways, route) <= hop.seconds
}

// No route at all explains the hop once the way at `closed` is bricked up.
pub spec fn needs(ways: [Way], hop: Hop, closed: Size) -> Bool {
  every route: [Size] {
    if explains(ways, route, hop) { route.has(closed) }
  }
}

// No route by these ways is quick enough.
pub spec fn is_impossible(ways: [Way], hop: Hop) -> Bool {
  every route: [Size] { not explains(ways, route, hop) }
}

// Walks the route, and checks that it arrives in time.
pub fn arrives_in_time(ways: [Way], route: [Size], hop: Hop) -> Bool {
  claim if result { explains(ways, route, hop) }

  var here = hop.from, spent = 0
  for taken, step in route {
    // The walk keeps pace with `end_of`,
    invariant here == end_of(ways, hop.from, route[..taken])

    // and with `duration`.
    invariant spent == duration(ways, route[..taken])

    way = ways.get(step) else return false
    if here != way.a and here != way.b { return false }
    here = if here == way.a { way.b } else { way.a }
    spent += way.seconds
  }

  here == hop.to and spent <= hop.seconds
}

// The times at this way's two ends differ by no more than it takes to cross.
spec fn respects(earliest: [u32], way: Way) -> Bool {
  way.a < earliest.size
    and way.b < earliest.size
    and earliest[way.a] <= earliest[way.b] + way.seconds
    and earliest[way.b] <= earliest[way.a] + way.seconds
}

// Checks the evidence that a hop needs the way at `closed`. That's a time for each place, before
// which the smell can't get there. If no other way beats those times, then no route does.
pub fn is_too_far_without(ways: [Way], hop: Hop, closed: Size, earliest: [u32]) -> Bool {
  claim if result { needs(ways, hop, closed) }

  if earliest.get(hop.from) != 0 { return false }
  arrival = earliest.get(hop.to) else return false
  if arrival <= hop.seconds { return false }
  for at, way in ways {
    if at == closed { continue }
    a = earliest.get(way.a) else return false
    b = earliest.get(way.b) else return false
    if (Int(a) - b).abs() > way.seconds { return false }
  }

  prove every route: [Size] {
    if explains(ways, route, hop) { route.has(closed) }
  } by {
    no_route_is_quicker(ways, hop.from, closed, earliest, route)
  }

  true
}

// Checks evidence of the same kind that a hop is impossible even with every way open.
pub fn is_too_far(ways: [Way], hop: Hop, earliest: [u32]) -> Bool {
  claim if result { is_impossible(ways, hop) }

  prove every route: [Size] {
    if explains(ways, route, hop) { not route.has(ways.size) }
  } by {
    takes_real_ways(ways, hop.from, route)
  }

  is_too_far_without(ways, hop, ways.size, earliest)
}

proof fn takes_real_ways(ways: [Way], start: Size, route: [Size]) {
  claim if end_of(ways, start, route) >= 0 {
    every step in route { step < ways.size }
  }

  if route.size > 0 { takes_real_ways(ways, start, route[..route.size - 1]) }
}

proof fn no_route_is_quicker(
  ways: [Way],
  start: Size,
  closed: Size,
  earliest: [u32],
  route: [Size],
) {
  require start < earliest.size and earliest[start] == 0
  require every i in 0..ways.size { i == closed or respects(earliest, ways[i]) }

  spec end = end_of(ways, start, route)
  claim if end >= 0 and not route.has(closed) {
    end < earliest.size and earliest[end] <= duration(ways, route)
  }

  if route.size > 0 {
    no_route_is_quicker(ways, start, closed, earliest, route[..route.size - 1])
  }
}
