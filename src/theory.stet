// Works out how the smell must have traveled.
import ./evidence {
  Hop, arrives_in_time, explains, is_impossible, is_too_far, is_too_far_without, needs,
}
import ./household { Household, Way }
import ./performances { hop_between, opens_performance }
import ./routes { Atlas }
import ./secrets { has_no_door_to_spare, is_secret_way, joins_two_rooms }

// The smell came from the entry at `source`, by the ways at these positions.
pub data Arrival { source: Size, route: List<Size> }

pub data Theory {
  ways: List<Way>,           // the known doors, and then the invented ways
  star: Size,                // the place that stands for the extra room
  arrivals: List<Arrival?>,  // for each entry, or none if it opens a performance
  causes: List<Size>,        // for each invented way, an entry that needs it
}

pub fn Theory.has_star(self) -> Bool { @ways.any(way => way.b == @star) }

pub fn Theory.door_count(self) -> Size { @ways.size - @causes.size }

// Whether the smell took an invented way to this entry. It only does so if it has to.
pub fn Theory.is_mystery(self, entry: Size) -> Bool {
  @arrivals[entry] is some(arrival) and arrival.route.any(step => step >= @door_count())
}

pub fn explain(house: Household) -> Theory {
  // The known doors are as they were given, and the star appears exactly when there's more.
  claim result.ways.size == house.doors.size + result.causes.size
  claim result.ways[..house.doors.size] == house.doors
  claim result.star == house.rooms.size
  claim result.has_star() == (result.causes.size > 0)

  // An invented way joins two real places and takes no time, and the extra room has at most four.
  claim every way in result.ways[house.doors.size..] { is_secret_way(house, way) }
  claim result.ways.count(way => way.a == result.star or way.b == result.star) <= 4

  // A passage is only supposed if the extra room hasn't the doors to replace it.
  claim has_no_door_to_spare(house, result.ways[house.doors.size..])

  // The smell gets to each sighting in time.
  claim every entry in 0..house.log.size { is_explained(house, result, entry) }

  // The smell takes the known doors whenever they're quick enough,
  claim every entry in 0..house.log.size {
    keeps_to_the_doors(house, result, entry) or beats_the_doors(house, entry)
  }

  // so the star is absent exactly when the log is innocent.
  claim result.has_star() == any entry in 0..house.log.size { beats_the_doors(house, entry) }

  // Nothing is invented without need.
  claim every invention in 0..result.causes.size { is_needed(house, result, invention) }

  theory = propose(house)
  if not holds_up(house, theory) { panic("the theory failed its check") }

  // The entry that needs the first invention takes it, and so has beaten the doors.
  prove if theory.causes.size > 0 {
    is_needed(house, theory, 0)
      and is_explained(house, theory, theory.causes[0])
      and not keeps_to_the_doors(house, theory, theory.causes[0])
      and beats_the_doors(house, theory.causes[0])
  }

  theory
}

pub spec fn is_explained(house: Household, theory: Theory, entry: Size) -> Bool {
  if entry >= house.log.size or entry >= theory.arrivals.size { return false }
  arrival = theory.arrivals[entry] else return opens_performance(house, entry)
  not opens_performance(house, entry)
    and arrival.source == entry - 1
    and explains(theory.ways, arrival.route, hop_between(house, arrival.source, entry))
}

spec fn keeps_to_the_doors(house: Household, theory: Theory, entry: Size) -> Bool {
  entry < theory.arrivals.size
    and if theory.arrivals[entry] is some(arrival) {
      every step in arrival.route { step < house.doors.size }
    }
}

spec fn beats_the_doors(house: Household, entry: Size) -> Bool {
  entry < house.log.size
    and not opens_performance(house, entry)
    and is_impossible(house.doors, hop_between(house, entry - 1, entry))
}

spec fn is_needed(house: Household, theory: Theory, invention: Size) -> Bool {
  theory.causes.get(invention) is some(entry)
    and entry < house.log.size
    and not opens_performance(house, entry)
    and needs(theory.ways, hop_between(house, entry - 1, entry), house.doors.size + invention)
}

fn propose(house: Household) -> Theory {
  claim result.ways.size >= house.doors.size
  claim every way in result.ways[house.doors.size..] { is_secret_way(house, way) }
  claim result.ways.count(way => way.a == result.star or way.b == result.star) <= 4
  claim has_no_door_to_spare(house, result.ways[house.doors.size..])

  star = house.rooms.size
  known = Atlas(star, house.doors)
  var arrivals: List<Arrival?> = List.filled(house.log.size, none)
  var mysteries = List<Hop>(), entries = List<Size>()
  for entry in 0..house.log.size {
    invariant every hop in mysteries { joins_two_rooms(house, hop) }

    if opens_performance(house, entry) { continue }
    hop = hop_between(house, entry - 1, entry)
    if hop.from == hop.to {
      arrivals[entry] = Arrival { source: entry - 1, route: [] }
    } else if known.route_for(hop) is some(route) {
      arrivals[entry] = Arrival { source: entry - 1, route }
    } else {
      mysteries.push(hop)
      entries.push(entry)
    }
  }

  var found = secrets.suppose(house, mysteries)
  spec unsorted = found
  found.sort_by(secret => secret.cause)
  proof secrets.order_spares_no_door(house, found, unsorted)
  ways = house.doors + found.map(secret => secret.way)
  prove ways[house.doors.size..] == found.map(secret => secret.way)
  whole = Atlas(star + 1, ways)
  for at, hop in mysteries {
    route = whole.route_for(hop) else panic("the secrets explain every mystery")
    arrivals[entries[at]] = Arrival { source: entries[at] - 1, route }
  }

  Theory { ways, star, arrivals, causes: found.map(secret => entries[secret.cause]) }
}

fn holds_up(house: Household, theory: Theory) -> Bool {
  theory.ways.size == house.doors.size + theory.causes.size
    and theory.ways[..house.doors.size] == house.doors
    and theory.star == house.rooms.size
    and theory.has_star() == (theory.causes.size > 0)
    and explains_the_log(house, theory)
    and prefers_known_doors(house, theory)
    and needs_each_invention(house, theory)
}

fn explains_the_log(house: Household, theory: Theory) -> Bool {
  claim if result {
    every entry in 0..house.log.size { is_explained(house, theory, entry) }
  }

  if theory.arrivals.size != house.log.size { return false }
  for entry, each in theory.arrivals {
    if (each is none) != opens_performance(house, entry) { return false }
    arrival = each else continue
    if arrival.source != entry - 1 { return false }
    hop = hop_between(house, arrival.source, entry)
    if not arrives_in_time(theory.ways, arrival.route, hop) { return false }
  }

  true
}

fn prefers_known_doors(house: Household, theory: Theory) -> Bool {
  proved require theory.ways.size == house.doors.size + theory.causes.size
  claim if result {
    every entry in 0..house.log.size {
      keeps_to_the_doors(house, theory, entry) or beats_the_doors(house, entry)
    }
  }

  known = Atlas(house.rooms.size, house.doors)
  for entry in 0..house.log.size {
    if not theory.is_mystery(entry) { continue }
    if opens_performance(house, entry) { return false }
    hop = hop_between(house, entry - 1, entry)
    if not is_too_far(house.doors, [hop], known.times_for([hop])) { return false }
  }

  true
}

fn needs_each_invention(house: Household, theory: Theory) -> Bool {
  claim if result {
    every at in 0..theory.causes.size { is_needed(house, theory, at) }
  }

  for invention, entry in theory.causes {
    if opens_performance(house, entry) { return false }
    hop = hop_between(house, entry - 1, entry)
    closed = house.doors.size + invention
    others = theory.ways[..closed] + theory.ways[closed + 1..]
    times = Atlas(theory.star + 1, others).times_for([hop])
    if not is_too_far_without(theory.ways, [hop], closed, times) { return false }
  }

  true
}
