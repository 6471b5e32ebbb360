// What the poster boasts of. Every name and number here comes from the log.
import ./evidence { Hop }
import ./household { Household }
import ./performances { Smell, hop_between, is_time_between, may_come_from }
import ./promises { is_explained }
import ./routes { Atlas }
import ./story
import ./theory { Theory }
import ./words { counted }

const most_boasts = 4

pub data Boast { cry: Text, fine_print: Text }

spec fn is_true(house: Household, theory: Theory, boast: Boast) -> Bool {
  (any entry, arrival in theory.arrivals {
    arrival is some(came) and is_true_race(house, theory.smell, came.source, entry, boast)
  })
    or is_true_turnout(house, boast)
    or (any room in 0..house.rooms.size { is_true_favorite(house, room, boast) })
}

// It gives the rooms of these two entries, the time between them and their numbers.
spec fn is_true_race(
  house: Household,
  smell: Smell,
  source: Size,
  entry: Size,
  boast: Boast,
) -> Bool {
  if not is_race(house, smell, source, entry) { return false }
  (before, after) = (house.log[source], house.log[entry])
  from = house.rooms.get(before.room) else return false
  to = house.rooms.get(after.room) else return false
  seconds = Size.of(hop_between(house, source, entry).seconds) else return false
  is_time_between(before, after, seconds)
    and (smell is :spreading or seconds <= 3600)
    and boast.fine_print.starts_with("Nos. {source + 1} and {entry + 1}. ")
    and if not (before.has_seconds and after.has_seconds) {
      boast.cry == "{from.name} to {to.name} Within {words.duration(seconds)}!"
    } else if seconds == 0 {
      boast.cry == "{from.name} and {to.name} at Once!"
    } else {
      boast.cry == "{from.name} to {to.name} in {words.duration(seconds)}!"
    }
}

spec fn is_true_turnout(house: Household, boast: Boast) -> Bool {
  sightings = counted(house.log.size, "Sighting", "Sightings")
  witnesses = Set.of(house.log.map(seen => seen.witness)).size
  rooms = Set.of(house.log.map(seen => seen.room)).size
  boast.cry == "{sightings} by {counted(witnesses, "Witness", "Witnesses")}!"
    and boast.fine_print == "In {rooms.with_noun("room", "rooms")}, by the nose alone."
}

spec fn visits_to(house: Household, room: Int) -> Int { house.log.count(seen => seen.room == room) }

spec fn is_true_favorite(house: Household, room: Size, boast: Boast) -> Bool {
  room < house.rooms.size
    and boast.cry == "{house.rooms[room].name} Played {words.number(visits_to(house, room))} Times!"
    and boast.fine_print == "No room has had it oftener."
    and every other in 0..house.rooms.size { visits_to(house, other) <= visits_to(house, room) }
}

// The best comes first. An empty log has nothing to boast of.
pub fn choose(house: Household, theory: Theory) -> List<Boast> {
  proved require every entry in 0..house.log.size { is_explained(house, theory, entry) }
  claim every boast in result { is_true(house, theory, boast) }
  claim result.is_empty() == house.log.is_empty()
  claim result.size <= 4

  if house.log.is_empty() { return [] }
  doors = Atlas(house.rooms.size, house.doors)
  var chosen = best_hops(house, theory).map(((source, entry)) => race(house, doors, source, entry))

  chosen.push(turnout(house))
  if favorite_room(house) is some(boast) { chosen.push(boast) }
  chosen.truncate(most_boasts)
  chosen
}

// Returns the two entries of each. Mysteries come first, and the quickest of them. A tie makes a
// poor race, so it comes later. No two are between the same rooms.
fn best_hops(house: Household, theory: Theory) -> List<(Size, Size)> {
  proved require every entry in 0..house.log.size { is_explained(house, theory, entry) }
  claim every (source, entry) in result {
    is_race(house, theory.smell, source, entry)
      and theory.arrivals.get(entry) is some(some(came))
      and came.source == source
  }

  var hops = List<(Size, Size)>()
  for entry, seen in house.log {
    source = theory.arrivals[entry]?.source else continue
    if house.log[source].room != seen.room { hops.push((source, entry)) }
  }

  hops.sort_by(((source, entry)) => {
    seconds = hop_between(house, source, entry).seconds
    (not theory.is_mystery(entry), seconds == 0, seconds)
  })

  var pairs = Set<(Size, Size)>()
  hops.retain(((source, entry)) => {
    hop = hop_between(house, source, entry)
    pairs.add((min(hop.from, hop.to), max(hop.from, hop.to)))
  })

  hops.truncate(most_boasts - 1)
  hops
}

spec fn is_race(house: Household, smell: Smell, source: Size, entry: Size) -> Bool {
  may_come_from(house, smell, source, entry) and house.log[source].room != house.log[entry].room
}

fn race(house: Household, doors: Atlas, source: Size, entry: Size) -> Boast {
  claim every smell: Smell {
    if is_race(house, smell, source, entry) { is_true_race(house, smell, source, entry, result) }
  }

  hop = hop_between(house, source, entry)
  Boast {
    cry: cry_of(house, hop),
    fine_print: "Nos. {source + 1} and {entry + 1}. {by_doors(doors, hop)}",
  }
}

fn cry_of(house: Household, hop: Hop) -> Text {
  (from, to) = (house.room_name(hop.from), house.room_name(hop.to))
  if not hop.is_exact {
    return "{from} to {to} Within {words.duration(hop.seconds)}!"
  }

  if hop.seconds == 0 { return "{from} and {to} at Once!" }
  "{from} to {to} in {words.duration(hop.seconds)}!"
}

fn by_doors(doors: Atlas, hop: Hop) -> Text {
  seconds = doors.quickest_seconds(hop) else return "No known doors lead there at all."
  "The known doors need {story.in_seconds(seconds)}."
}

fn turnout(house: Household) -> Boast {
  claim is_true_turnout(house, result)

  witnesses = Set.of(house.log.map(sighting => sighting.witness)).size
  sightings = counted(house.log.size, "Sighting", "Sightings")
  rooms = Set.of(house.log.map(sighting => sighting.room)).size
  Boast {
    cry: "{sightings} by {counted(witnesses, "Witness", "Witnesses")}!",
    fine_print: "In {rooms.with_noun("room", "rooms")}, by the nose alone.",
  }
}

fn favorite_room(house: Household) -> Boast? {
  claim if result is some(boast) {
    any room in 0..house.rooms.size { is_true_favorite(house, room, boast) }
  }

  var visits = List.filled(house.rooms.size, 0)
  for at, sighting in house.log {
    invariant every room, count in visits {
      count == house.log[..at].count(seen => seen.room == room)
    }

    visits[sighting.room] += 1
  }

  room = try visits.find_max_by(count => count)
  if visits[room] < 2 { return none }
  Boast {
    cry: "{house.room_name(room)} Played {words.number(visits[room])} Times!",
    fine_print: "No room has had it oftener.",
  }
}

pub data Act { witness: Size, credit: Text }

// It counts the witness's sightings, and gives the first of them as the debut.
spec fn is_true_credit(house: Household, act: Act) -> Bool {
  own = house.log.filter(seen => seen.witness == act.witness)
  first = own.first() else return false
  room = house.rooms.get(first.room) else return false
  act.credit
    == "{counted(own.size, "Sighting", "Sightings")}. Debut: {room.name} at {first.clock()}"
}

// Every witness is billed, the busiest first.
pub fn supporting_acts(house: Household) -> List<Act> {
  claim every act in result { is_true_credit(house, act) }
  claim every seen in house.log {
    any act in result { act.witness == seen.witness }
  }

  var groups = house.log.group_by(sighting => sighting.witness).values()
  groups.sort_by(group => -group.size)
  groups.map(group => {
    debut = "{house.room_name(group[0].room)} at {group[0].clock()}"
    Act {
      witness: group[0].witness,
      credit: "{counted(group.size, "Sighting", "Sightings")}. Debut: {debut}",
    }
  })
}
