// What the poster boasts of. Every name and number here comes from the log.
import ./evidence { Hop }
import ./household { Household }
import ./routes { Atlas }
import ./story
import ./theory { Theory, hop_to }
import ./words { counted }

const most_boasts = 4

pub data Boast { cry: Text, fine_print: Text }

// The best comes first. An empty log has nothing to boast of.
pub fn choose(house: Household, theory: Theory) -> List<Boast> {
  if house.log.is_empty() { return [] }
  doors = Atlas(house.rooms.size, house.doors)
  var chosen = best_hops(house, theory).map(((entry, hop)) => {
    Boast {
      cry: cry_of(house, hop),
      fine_print: "Nos. {entry} and {entry + 1}. {by_doors(doors, hop)}",
    }
  })

  chosen.push(turnout(house))
  if favorite_room(house) is some(boast) { chosen.push(boast) }
  chosen.truncate(most_boasts)
  chosen
}

// Mysteries come first, and the quickest of them. A tie makes a poor race, so it comes later. No
// two are between the same rooms.
fn best_hops(house: Household, theory: Theory) -> List<(Size, Hop)> {
  var hops = List<(Size, Hop)>()
  for entry in 0..house.log.size {
    if hop_to(house, entry) is some(hop) and hop.from != hop.to { hops.push((entry, hop)) }
  }

  hops.sort_by(((entry, hop)) => (not theory.is_mystery(entry), hop.seconds == 0, hop.seconds))
  var pairs = Set<(Size, Size)>()
  hops.retain(((_, hop)) => pairs.add((min(hop.from, hop.to), max(hop.from, hop.to))))
  hops.truncate(most_boasts - 1)
  hops
}

fn cry_of(house: Household, hop: Hop) -> Text {
  (from, to) = (house.room_name(hop.from), house.room_name(hop.to))
  if hop.seconds == 0 { return "{from} and {to} at Once!" }
  "{from} to {to} in {words.duration(hop.seconds)}!"
}

fn by_doors(doors: Atlas, hop: Hop) -> Text {
  seconds = doors.quickest_seconds(hop) else return "No known doors lead there at all."
  "The known doors need {story.in_seconds(seconds)}."
}

fn turnout(house: Household) -> Boast {
  sightings = counted(house.log.size, "Sighting", "Sightings")
  rooms = Set.of(house.log.map(sighting => sighting.room)).size
  Boast {
    cry: "{sightings} by {counted(house.witnesses.size, "Witness", "Witnesses")}!",
    fine_print: "In {rooms.with_noun("room", "rooms")}, by the nose alone.",
  }
}

fn favorite_room(house: Household) -> Boast? {
  var visits = List.filled(house.rooms.size, 0)
  for sighting in house.log { visits[sighting.room] += 1 }
  room = try visits.find_max_by(count => count)
  if visits[room] < 2 { return none }
  Boast {
    cry: "{house.room_name(room)} Played {words.number(visits[room])} Times!",
    fine_print: "No room has had it oftener.",
  }
}

pub data Act { witness: Size, credit: Text }

// Every witness is billed, the busiest first.
pub fn supporting_acts(house: Household) -> List<Act> {
  var groups = house.log.group_by(sighting => sighting.witness).values()
  groups.sort_by(group => -group.size)
  groups.map(group => {
    debut = "{house.room_name(group[0].room)} at {group[0].clock()}"
    Act {
      witness: group[0].witness,
      credit: "{counted(group.size, "Sighting", "Sightings")}. Debut: {debut}",
    }
  })
}
