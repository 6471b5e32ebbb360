// Works out how the smell must have traveled. The search proposes a theory, and the checks have the
// last word on it. The claims here are what the rest of the program can rely on.
import ./checks { holds_up }
import ./household { Household }
import ./performances { Smell, all_sources }
import ./promises {
  beats_the_doors, is_explained, is_needed, is_of_its_kind, is_on_the_minute, keeps_to_the_doors,
  missing_seconds_do_no_harm,
}
import ./search { propose }
import ./secrets { has_no_door_to_spare, is_secret_way }
import ./theory { Theory }

pub fn explain(house: Household, smell: Smell = :wisp) -> Theory {
  claim result.smell == smell

  // The known doors are as they were given, and the star appears exactly when there's more.
  claim result.ways.size == house.doors.size + result.causes.size
  claim result.ways[..house.doors.size] == house.doors
  claim result.star == house.rooms.size
  claim result.has_star() == (result.causes.size > 0)

  // Each way is of the kind that it says.
  claim every at, way in result.ways { is_of_its_kind(house, at, way) }

  // An invented way joins two real places and takes no time, and the extra room has at most four.
  claim every way in result.ways[house.doors.size..] { is_secret_way(house, way) }
  claim result.ways.count(way => way.a == result.star or way.b == result.star) <= 4

  // A passage is only supposed if the extra room hasn't the doors to replace it.
  claim has_no_door_to_spare(result.ways[house.doors.size..])

  // The smell gets to each sighting in time, from an earlier one of its performance.
  claim every entry in 0..house.log.size { is_explained(house, result, entry) }

  // The smell takes the known doors whenever they're quick enough,
  claim every entry in 0..house.log.size {
    keeps_to_the_doors(house, result, entry) or beats_the_doors(house, smell, entry)
  }

  // so the star is absent exactly when the log is innocent.
  claim result.has_star() == any entry in 0..house.log.size { beats_the_doors(house, smell, entry) }

  // A log that's innocent for a wisp is innocent for a smell that spreads.
  claim if result.has_star() {
    any entry in 0..house.log.size { beats_the_doors(house, :wisp, entry) }
  }

  // A log that's innocent with :00 for all its missing seconds is innocent as written.
  claim if result.has_star() {
    every exact: Household {
      if is_on_the_minute(exact, house) {
        any entry in 0..house.log.size { beats_the_doors(exact, smell, entry) }
      }
    }
  }

  // Nothing is invented without need.
  claim every invention in 0..result.causes.size { is_needed(house, result, invention) }

  sources = all_sources(house, smell)
  theory = propose(house, smell, sources)
  if not holds_up(house, sources, theory) { panic("the theory failed its check") }

  // The entry that needs the first invention takes it, and so has beaten the doors.
  prove if theory.causes.size > 0 {
    is_needed(house, theory, 0)
      and is_explained(house, theory, theory.causes[0])
      and not keeps_to_the_doors(house, theory, theory.causes[0])
      and beats_the_doors(house, smell, theory.causes[0])
  }

  prove every exact: Household {
    if theory.causes.size > 0 and is_on_the_minute(exact, house) {
      any entry in 0..house.log.size { beats_the_doors(exact, smell, entry) }
    }
  } by {
    missing_seconds_do_no_harm(exact, house, smell, theory.causes[0])
  }

  theory
}
