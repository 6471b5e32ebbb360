// Proposes a theory: the known doors wherever they're quick enough, and secret ways for the rest.
import ./household { Household }
import ./performances { Arrival, Smell, Sources, are_all_sources }
import ./routes { Atlas }
import ./secrets { has_no_door_to_spare, is_secret_way, joins_two_rooms }
import ./theory { Theory }

pub fn propose(house: Household, smell: Smell, all: [Sources]) -> Theory {
  proved require are_all_sources(house, smell, all)
  claim result.smell == smell
  claim result.ways.size >= house.doors.size
  claim every way in result.ways[house.doors.size..] { is_secret_way(house, way) }
  claim result.ways.count(way => way.a == result.star or way.b == result.star) <= 4
  claim has_no_door_to_spare(result.ways[house.doors.size..])

  star = house.rooms.size
  known = Atlas(star, house.doors)
  var arrivals: List<Arrival?> = List.filled(house.log.size, none)
  var mysteries = List<Sources>()
  for entry, sources in all {
    invariant every mystery in mysteries { joins_two_rooms(house, mystery) }

    if sources.is_empty() { continue }
    arrivals[entry] = sources.find_arrival(house, known)
    if arrivals[entry] is none { mysteries.push(sources) }
  }

  supposed = secrets.suppose(house, mysteries)

  // Any entry that needs an invention will do as a wisp's reason. A spreading smell's is the first.
  var found = match smell {
    :wisp => supposed
    :spreading => secrets.with_first_causes(house, mysteries, supposed)
  }

  spec unsorted = found
  found.sort_by(secret => secret.cause)
  proof secrets.order_spares_no_door(found, unsorted)
  ways = house.doors + found.map(secret => secret.way)
  prove ways[house.doors.size..] == found.map(secret => secret.way)
  proof secrets.only_star_doors_reach_the_star(house, found.map(secret => secret.way))
  whole = Atlas(star + 1, ways)
  for mystery in mysteries {
    arrival = mystery.find_arrival(house, whole) else panic("the secrets explain every mystery")
    arrivals[mystery.entry] = arrival
  }

  Theory { smell, ways, star, arrivals, causes: found.map(secret => secret.cause) }
}
