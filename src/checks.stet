// Checks a proposed theory, on every run. These are proved to pass none that breaks a promise.
import ./evidence { is_too_far_without }
import ./household { Household }
import ./performances { Sources, are_all_sources }
import ./promises { beats_the_doors, is_explained, is_needed, is_of_its_kind, keeps_to_the_doors }
import ./routes { Atlas }
import ./theory { Theory }

pub fn holds_up(house: Household, all: [Sources], theory: Theory) -> Bool {
  proved require are_all_sources(house, theory.smell, all)

  theory.ways.size == house.doors.size + theory.causes.size
    and theory.ways[..house.doors.size] == house.doors
    and theory.star == house.rooms.size
    and has_true_kinds(house, theory)
    and theory.has_star() == (theory.causes.size > 0)
    and explains_the_log(house, all, theory)
    and prefers_known_doors(house, all, theory)
    and needs_each_invention(house, all, theory)
}

// The rest of the program takes each way's kind on trust.
fn has_true_kinds(house: Household, theory: Theory) -> Bool {
  claim if result {
    every at, way in theory.ways { is_of_its_kind(house, at, way) }
  }

  for at, way in theory.ways {
    is_true = match way.kind {
      :known_door => at < house.doors.size and way.b != house.rooms.size
      :star_door => at >= house.doors.size and way.b == house.rooms.size
      :passage => at >= house.doors.size and way.b != house.rooms.size
    }

    if not is_true { return false }
  }

  true
}

fn explains_the_log(house: Household, all: [Sources], theory: Theory) -> Bool {
  proved require are_all_sources(house, theory.smell, all)
  claim if result {
    every entry in 0..house.log.size { is_explained(house, theory, entry) }
  }

  if theory.arrivals.size != house.log.size { return false }
  for entry, sources in all {
    if (theory.arrivals[entry] is none) != sources.is_empty() { return false }
    arrival = theory.arrivals[entry] else continue
    if not sources.allow(house, theory.ways, arrival) { return false }
  }

  true
}

fn prefers_known_doors(house: Household, all: [Sources], theory: Theory) -> Bool {
  proved require are_all_sources(house, theory.smell, all)
  proved require every at, way in theory.ways { is_of_its_kind(house, at, way) }
  claim if result {
    every entry in 0..house.log.size {
      keeps_to_the_doors(house, theory, entry) or beats_the_doors(house, theory.smell, entry)
    }
  }

  known = Atlas(house.rooms.size, house.doors)
  for entry, sources in all {
    if not theory.is_mystery(entry) { continue }
    if sources.is_empty() or not sources.are_beyond_the_doors(house, known) { return false }
  }

  true
}

fn needs_each_invention(house: Household, all: [Sources], theory: Theory) -> Bool {
  proved require are_all_sources(house, theory.smell, all)
  claim if result {
    every at in 0..theory.causes.size { is_needed(house, theory, at) }
  }

  for invention, entry in theory.causes {
    if all[entry].is_empty() { return false }
    hops = all[entry].hops(house)
    closed = house.doors.size + invention
    others = theory.ways[..closed] + theory.ways[closed + 1..]
    times = Atlas(theory.star + 1, others).times_for(hops)
    if not is_too_far_without(theory.ways, hops, closed, times) { return false }
  }

  true
}
