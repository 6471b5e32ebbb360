// What it means for some ways to explain a hop, and checks of the evidence for and against. The
// search that finds the evidence needs no proof, since these have the last word.
import ./household { Way }

// The smell was in one room, and this many seconds later it was in another. Unless the hop is
// exact, that's only the longest that it can have taken.
pub data Hop { from: Size, to: Size, seconds: Int, is_exact: Bool }

// A route lists positions in `ways`. This is the place where it ends, or -1 if some step doesn't
// begin where the one before it ended.
spec fn end_of(ways: [Way], start: Int, route: [Size]) -> Int {
  step = route.last() else return start
  way = ways.get(step) else return -1
  here = end_of(ways, start, route[..route.size - 1])
  if here == way.a { Int(way.b) } else if here == way.b { Int(way.a) } else { -1 }
}

spec fn duration(ways: [Way], route: [Size]) -> Int {
  claim result >= 0

  step = route.last() else return 0
  way = ways.get(step) else return 0
  duration(ways, route[..route.size - 1]) + way.seconds
}

pub spec fn explains(ways: [Way], route: [Size], hop: Hop) -> Bool {
  end_of(ways, hop.from, route) == hop.to and duration(ways, route) <= hop.seconds
}

// No route at all explains the hop once the way at `closed` is bricked up.
pub spec fn needs(ways: [Way], hop: Hop, closed: Size) -> Bool {
  every route: [Size] {
    if explains(ways, route, hop) { route.has(closed) }
  }
}

// No route by these ways is quick enough.
pub spec fn is_impossible(ways: [Way], hop: Hop) -> Bool {
  every route: [Size] { not explains(ways, route, hop) }
}

// Walks the route, and checks that it arrives in time.
pub fn arrives_in_time(ways: [Way], route: [Size], hop: Hop) -> Bool {
  claim if result { explains(ways, route, hop) }

  var here = hop.from, spent = 0
  for taken, step in route {
    // The walk keeps pace with `end_of`,
    invariant here == end_of(ways, hop.from, route[..taken])

    // and with `duration`.
    invariant spent == duration(ways, route[..taken])

    way = ways.get(step) else return false
    if here != way.a and here != way.b { return false }
    here = if here == way.a { way.b } else { way.a }
    spent += way.seconds
  }

  here == hop.to and spent <= hop.seconds
}

// The times at this way's two ends differ by no more than it takes to cross.
spec fn respects(times: [Size], way: Way) -> Bool {
  way.a < times.size
    and way.b < times.size
    and times[way.a] <= times[way.b] + way.seconds
    and times[way.b] <= times[way.a] + way.seconds
}

// Checks the evidence that each of these hops needs the way at `closed`. That's a time for each
// place, with a hop's two ends further apart than it allows. If no other way beats those times,
// then no route does.
pub fn is_too_far_without(ways: [Way], hops: [Hop], closed: Size, times: [Size]) -> Bool {
  claim if result {
    every hop in hops { needs(ways, hop, closed) }
  }

  for at, way in ways {
    if at == closed { continue }
    a = times.get(way.a) else return false
    b = times.get(way.b) else return false
    if (Int(a) - b).abs() > way.seconds { return false }
  }

  for hop in hops {
    from = times.get(hop.from) else return false
    to = times.get(hop.to) else return false
    if (Int(from) - to).abs() <= hop.seconds { return false }
    prove every route: [Size] {
      if explains(ways, route, hop) { route.has(closed) }
    } by {
      no_route_is_quicker(ways, hop.from, closed, times, route)
    }
  }

  true
}

// Checks evidence of the same kind that each hop is impossible even with every way open.
pub fn is_too_far(ways: [Way], hops: [Hop], times: [Size]) -> Bool {
  claim if result {
    every hop in hops { is_impossible(ways, hop) }
  }

  prove every start: Size {
    every route: [Size] {
      if end_of(ways, start, route) >= 0 { not route.has(ways.size) }
    }
  }

  is_too_far_without(ways, hops, ways.size, times)
}

proof fn no_route_is_quicker(ways: [Way], start: Size, closed: Size, times: [Size], route: [Size]) {
  require start < times.size
  require every i in 0..ways.size { i == closed or respects(times, ways[i]) }

  spec end = end_of(ways, start, route)
  claim if end >= 0 and not route.has(closed) {
    end < times.size and (times[end] - times[start]).abs() <= duration(ways, route)
  }

  if route.size > 0 {
    no_route_is_quicker(ways, start, closed, times, route[..route.size - 1])
  }
}
