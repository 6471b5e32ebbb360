// Works out how the smell must have traveled.
import ./evidence {
  Hop, arrives_in_time, explains, is_impossible, is_too_far, is_too_far_without, needs,
}
import ./household { Household, Sighting, Way }
import ./routes { Atlas }
import ./secrets { has_no_door_to_spare, is_secret_way, joins_two_rooms }

// After a longer silence the smell has faded, and the next sighting opens a new performance.
pub const longest_interval = 3600

// The seconds of its minute that a sighting may have been at, counted from its `at`.
spec fn leeway(seen: Sighting) -> Int {
  if seen.has_seconds { 1 } else { 60 }
}

// Some reading of the two times puts them at least this far apart, whichever came first.
spec fn may_be_apart(a: Sighting, b: Sighting, seconds: Int) -> Bool {
  any i in 0..leeway(a) {
    any j in 0..leeway(b) { ((b.at + j) - (a.at + i)).abs() >= seconds }
  }
}

// It's the time between the sightings, or the longest that they allow if either lacks seconds.
pub spec fn is_time_between(before: Sighting, after: Sighting, seconds: Int) -> Bool {
  if before.has_seconds and after.has_seconds { return seconds == after.at - before.at }
  may_be_apart(before, after, seconds) and not may_be_apart(before, after, seconds + 1)
}

fn time_between(before: Sighting, after: Sighting) -> Int {
  claim is_time_between(before, after, result)

  if before.has_seconds and after.has_seconds { return after.at - before.at }
  max(after.latest() - before.at, before.latest() - after.at)
}

// The hop that brought the smell to this entry of the log, or none if it opens a performance.
pub fn hop_to(house: Household, entry: Size) -> Hop? {
  require entry < house.log.size
  claim (result is none)
    == (entry == 0 or time_between(house.log[entry - 1], house.log[entry]) > 3600)
  claim if result is some(hop) {
    hop.from == house.log[entry - 1].room
      and hop.to == house.log[entry].room
      and is_time_between(house.log[entry - 1], house.log[entry], hop.seconds)
      and hop.is_exact == (house.log[entry - 1].has_seconds and house.log[entry].has_seconds)
  }

  if entry == 0 { return none }
  (before, after) = (house.log[entry - 1], house.log[entry])
  seconds = time_between(before, after)
  if seconds > longest_interval { return none }
  Hop {
    from: before.room,
    to: after.room,
    seconds,
    is_exact: before.has_seconds and after.has_seconds,
  }
}

pub data Theory {
  ways: List<Way>,           // the known doors, and then the invented ways
  star: Size,                // the place that stands for the extra room
  routes: List<List<Size>>,  // for each entry, the ways by which the smell came to it
  causes: List<Size>,        // for each invented way, an entry that needs it
}

pub fn Theory.has_star(self) -> Bool { @ways.any(way => way.b == @star) }

pub fn Theory.door_count(self) -> Size { @ways.size - @causes.size }

// Whether the smell took an invented way to this entry. It only does so if it has to.
pub fn Theory.is_mystery(self, entry: Size) -> Bool {
  @routes[entry].any(step => step >= @door_count())
}

pub fn explain(house: Household) -> Theory {
  // The known doors are as they were given, and the star appears exactly when there's more.
  claim result.ways.size == house.doors.size + result.causes.size
  claim result.ways[..house.doors.size] == house.doors
  claim result.star == house.rooms.size
  claim result.has_star() == (result.causes.size > 0)

  // An invented way joins two real places and takes no time, and the extra room has at most four.
  claim every way in result.ways[house.doors.size..] { is_secret_way(house, way) }
  claim result.ways.count(way => way.a == result.star or way.b == result.star) <= 4

  // A passage is only supposed if the extra room hasn't the doors to replace it.
  claim has_no_door_to_spare(house, result.ways[house.doors.size..])

  // The smell gets to each sighting in time.
  claim every entry in 0..house.log.size { is_explained(house, result, entry) }

  // The smell takes the known doors whenever they're quick enough,
  claim every entry in 0..house.log.size {
    keeps_to_the_doors(house, result, entry) or beats_the_doors(house, entry)
  }

  // so the star is absent exactly when the log is innocent.
  claim result.has_star() == any entry in 0..house.log.size { beats_the_doors(house, entry) }

  // Nothing is invented without need.
  claim every invention in 0..result.causes.size { is_needed(house, result, invention) }

  theory = propose(house)
  if not holds_up(house, theory) { panic("the theory failed its check") }

  // The entry that needs the first invention takes it, and so has beaten the doors.
  prove if theory.causes.size > 0 {
    is_needed(house, theory, 0)
      and is_explained(house, theory, theory.causes[0])
      and not keeps_to_the_doors(house, theory, theory.causes[0])
      and beats_the_doors(house, theory.causes[0])
  }

  theory
}

spec fn is_explained(house: Household, theory: Theory, entry: Size) -> Bool {
  entry < house.log.size
    and entry < theory.routes.size
    and if hop_to(house, entry) is some(hop) { explains(theory.ways, theory.routes[entry], hop) }
}

spec fn keeps_to_the_doors(house: Household, theory: Theory, entry: Size) -> Bool {
  theory.routes.get(entry) is some(route) and every step in route { step < house.doors.size }
}

spec fn beats_the_doors(house: Household, entry: Size) -> Bool {
  entry < house.log.size and hop_to(house, entry) is some(hop) and is_impossible(house.doors, hop)
}

spec fn is_needed(house: Household, theory: Theory, invention: Size) -> Bool {
  theory.causes.get(invention) is some(entry)
    and entry < house.log.size
    and hop_to(house, entry) is some(hop)
    and needs(theory.ways, hop, house.doors.size + invention)
}

fn propose(house: Household) -> Theory {
  claim result.ways.size >= house.doors.size
  claim every way in result.ways[house.doors.size..] { is_secret_way(house, way) }
  claim result.ways.count(way => way.a == result.star or way.b == result.star) <= 4
  claim has_no_door_to_spare(house, result.ways[house.doors.size..])

  star = house.rooms.size
  known = Atlas(star, house.doors)
  var routes = List.filled(house.log.size, List<Size>())
  var mysteries = List<Hop>(), entries = List<Size>()
  for entry in 0..house.log.size {
    invariant every hop in mysteries { joins_two_rooms(house, hop) }

    hop = hop_to(house, entry) else continue
    if hop.from == hop.to { continue }
    if known.route_for(hop) is some(route) {
      routes[entry] = route
    } else {
      mysteries.push(hop)
      entries.push(entry)
    }
  }

  var found = secrets.suppose(house, mysteries)
  spec unsorted = found
  found.sort_by(secret => secret.cause)
  proof secrets.order_spares_no_door(house, found, unsorted)
  ways = house.doors + found.map(secret => secret.way)
  prove ways[house.doors.size..] == found.map(secret => secret.way)
  whole = Atlas(star + 1, ways)
  for at, hop in mysteries {
    routes[entries[at]] = whole.route_for(hop) else panic("the secrets explain every mystery")
  }

  Theory { ways, star, routes, causes: found.map(secret => entries[secret.cause]) }
}

fn holds_up(house: Household, theory: Theory) -> Bool {
  theory.ways.size == house.doors.size + theory.causes.size
    and theory.ways[..house.doors.size] == house.doors
    and theory.star == house.rooms.size
    and theory.has_star() == (theory.causes.size > 0)
    and explains_the_log(house, theory)
    and prefers_known_doors(house, theory)
    and needs_each_invention(house, theory)
}

fn explains_the_log(house: Household, theory: Theory) -> Bool {
  claim if result {
    every entry in 0..house.log.size { is_explained(house, theory, entry) }
  }

  for entry in 0..house.log.size {
    route = theory.routes.get(entry) else return false
    hop = hop_to(house, entry) else continue
    if not arrives_in_time(theory.ways, route, hop) { return false }
  }

  true
}

fn prefers_known_doors(house: Household, theory: Theory) -> Bool {
  proved require theory.ways.size == house.doors.size + theory.causes.size
  claim if result {
    every entry in 0..house.log.size {
      keeps_to_the_doors(house, theory, entry) or beats_the_doors(house, entry)
    }
  }

  known = Atlas(house.rooms.size, house.doors)
  for entry in 0..house.log.size {
    if not theory.is_mystery(entry) { continue }
    hop = hop_to(house, entry) else return false
    if not is_too_far(house.doors, hop, known.earliest_times(hop)) { return false }
  }

  true
}

fn needs_each_invention(house: Household, theory: Theory) -> Bool {
  claim if result {
    every at in 0..theory.causes.size { is_needed(house, theory, at) }
  }

  for invention, entry in theory.causes {
    hop = hop_to(house, entry) else return false
    closed = house.doors.size + invention
    others = theory.ways[..closed] + theory.ways[closed + 1..]
    earliest = Atlas(theory.star + 1, others).earliest_times(hop)
    if not is_too_far_without(theory.ways, hop, closed, earliest) { return false }
  }

  true
}
