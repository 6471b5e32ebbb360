// The terms in which reasoning.stet makes its promises about a theory. None of this runs.
import ./evidence { explains, is_impossible, needs }
import ./household { Household, Sighting, Way }
import ./performances { Smell, hop_between, may_come_from, opening_of, opens_performance }
import ./theory { Theory }

// The known doors come first among the ways, and the extra room is numbered after the known rooms.
pub spec fn is_of_its_kind(house: Household, at: Int, way: Way) -> Bool {
  (way.kind is :known_door) == (at < house.doors.size)
    and (way.kind is :star_door) == (way.b == house.rooms.size)
}

pub spec fn is_explained(house: Household, theory: Theory, entry: Size) -> Bool {
  if entry >= house.log.size or entry >= theory.arrivals.size { return false }
  arrival = theory.arrivals[entry] else return opens_performance(house, theory.smell, entry)
  may_come_from(house, theory.smell, arrival.source, entry)
    and explains(theory.ways, arrival.route, hop_between(house, arrival.source, entry))
}

pub spec fn keeps_to_the_doors(house: Household, theory: Theory, entry: Size) -> Bool {
  entry < theory.arrivals.size
    and if theory.arrivals[entry] is some(arrival) {
      every step in arrival.route { step < house.doors.size }
    }
}

pub spec fn beats_the_doors(house: Household, smell: Smell, entry: Size) -> Bool {
  entry < house.log.size
    and not opens_performance(house, smell, entry)
    and every source in 0..entry {
      if may_come_from(house, smell, source, entry) {
        is_impossible(house.doors, hop_between(house, source, entry))
      }
    }
}

// `exact` is the same house and log, with :00 for all the missing seconds.
pub spec fn is_on_the_minute(exact: Household, house: Household) -> Bool {
  exact.doors == house.doors
    and exact.log.size == house.log.size
    and every entry, seen in house.log {
      exact.log[entry] == Sighting { ..seen, has_seconds: true }
    }
}

// Each hop has at least as long as it would with :00, and a spreading smell keeps all its sources.
pub proof fn missing_seconds_do_no_harm(
  exact: Household,
  house: Household,
  smell: Smell,
  entry: Size,
) {
  require is_on_the_minute(exact, house), entry < house.log.size

  spec is_innocent = every each in 0..house.log.size { not beats_the_doors(exact, smell, each) }
  claim if is_innocent { not beats_the_doors(house, smell, entry) }
  claim if is_innocent and smell is :spreading {
    opening_of(house, smell, entry) <= opening_of(exact, smell, entry)
  }

  if entry > 0 {
    missing_seconds_do_no_harm(exact, house, smell, entry - 1)
    prove every source in 0..entry {
      if is_impossible(house.doors, hop_between(house, source, entry)) {
        is_impossible(exact.doors, hop_between(exact, source, entry))
      }
    }
  }
}

pub spec fn is_needed(house: Household, theory: Theory, invention: Size) -> Bool {
  theory.causes.get(invention) is some(entry)
    and entry < house.log.size
    and not opens_performance(house, theory.smell, entry)
    and every source in 0..entry {
      if may_come_from(house, theory.smell, source, entry) {
        needs(theory.ways, hop_between(house, source, entry), house.doors.size + invention)
      }
    }
}
