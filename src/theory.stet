// Works out how the smell must have traveled.
import ./evidence { explains, is_impossible, is_too_far_without, needs }
import ./household { Household, Sighting, Way }
import ./performances {
  Arrival, Smell, Sources, all_sources, are_all_sources, hop_between, may_come_from, opening_of,
  opens_performance,
}
import ./routes { Atlas }
import ./secrets { has_no_door_to_spare, is_secret_way, joins_two_rooms }
import ./words

pub data Theory {
  smell: Smell,
  ways: List<Way>,           // the known doors, and then the invented ways
  star: Size,                // the place that stands for the extra room
  arrivals: List<Arrival?>,  // for each entry, or none if it opens a performance
  causes: List<Size>,        // for each invented way, an entry that needs it
}

pub fn Theory.has_star(self) -> Bool { @ways.any(way => way.kind is :star_door) }

// It's also the position of the first invented way.
pub fn Theory.known_door_count(self) -> Size { @ways.size - @causes.size }

// The letter of the passage at this position among the ways.
pub fn Theory.letter_of(self, passage: Size) -> Text {
  require passage < @ways.size and @ways[passage].kind is :passage

  words.letters(@ways[@known_door_count()..passage].count(way => way.kind is :passage))
}

// Whether the smell took an invented way to this entry. It only does so if it has to.
pub fn Theory.is_mystery(self, entry: Size) -> Bool {
  @arrivals[entry] is some(arrival) and arrival.route.any(step => @ways[step].is_secret())
}

pub fn explain(house: Household, smell: Smell = :wisp) -> Theory {
  claim result.smell == smell

  // The known doors are as they were given, and the star appears exactly when there's more.
  claim result.ways.size == house.doors.size + result.causes.size
  claim result.ways[..house.doors.size] == house.doors
  claim result.star == house.rooms.size
  claim result.has_star() == (result.causes.size > 0)

  // Each way is of the kind that it says.
  claim every at, way in result.ways { is_of_its_kind(house, at, way) }

  // An invented way joins two real places and takes no time, and the extra room has at most four.
  claim every way in result.ways[house.doors.size..] { is_secret_way(house, way) }
  claim result.ways.count(way => way.a == result.star or way.b == result.star) <= 4

  // A passage is only supposed if the extra room hasn't the doors to replace it.
  claim has_no_door_to_spare(result.ways[house.doors.size..])

  // The smell gets to each sighting in time, from an earlier one of its performance.
  claim every entry in 0..house.log.size { is_explained(house, result, entry) }

  // The smell takes the known doors whenever they're quick enough,
  claim every entry in 0..house.log.size {
    keeps_to_the_doors(house, result, entry) or beats_the_doors(house, smell, entry)
  }

  // so the star is absent exactly when the log is innocent.
  claim result.has_star() == any entry in 0..house.log.size { beats_the_doors(house, smell, entry) }

  // A log that's innocent for a wisp is innocent for a smell that spreads.
  claim if result.has_star() {
    any entry in 0..house.log.size { beats_the_doors(house, :wisp, entry) }
  }

  // A log that's innocent with :00 for all its missing seconds is innocent as written.
  claim if result.has_star() {
    every exact: Household {
      if is_on_the_minute(exact, house) {
        any entry in 0..house.log.size { beats_the_doors(exact, smell, entry) }
      }
    }
  }

  // Nothing is invented without need.
  claim every invention in 0..result.causes.size { is_needed(house, result, invention) }

  sources = all_sources(house, smell)
  theory = propose(house, smell, sources)
  if not holds_up(house, sources, theory) { panic("the theory failed its check") }

  // The entry that needs the first invention takes it, and so has beaten the doors.
  prove if theory.causes.size > 0 {
    is_needed(house, theory, 0)
      and is_explained(house, theory, theory.causes[0])
      and not keeps_to_the_doors(house, theory, theory.causes[0])
      and beats_the_doors(house, smell, theory.causes[0])
  }

  prove every exact: Household {
    if theory.causes.size > 0 and is_on_the_minute(exact, house) {
      any entry in 0..house.log.size { beats_the_doors(exact, smell, entry) }
    }
  } by {
    missing_seconds_do_no_harm(exact, house, smell, theory.causes[0])
  }

  theory
}

// The known doors come first among the ways, and the extra room is numbered after the known rooms.
spec fn is_of_its_kind(house: Household, at: Int, way: Way) -> Bool {
  (way.kind is :known_door) == (at < house.doors.size)
    and (way.kind is :star_door) == (way.b == house.rooms.size)
}

pub spec fn is_explained(house: Household, theory: Theory, entry: Size) -> Bool {
  if entry >= house.log.size or entry >= theory.arrivals.size { return false }
  arrival = theory.arrivals[entry] else return opens_performance(house, theory.smell, entry)
  may_come_from(house, theory.smell, arrival.source, entry)
    and explains(theory.ways, arrival.route, hop_between(house, arrival.source, entry))
}

spec fn keeps_to_the_doors(house: Household, theory: Theory, entry: Size) -> Bool {
  entry < theory.arrivals.size
    and if theory.arrivals[entry] is some(arrival) {
      every step in arrival.route { step < house.doors.size }
    }
}

spec fn beats_the_doors(house: Household, smell: Smell, entry: Size) -> Bool {
  entry < house.log.size
    and not opens_performance(house, smell, entry)
    and every source in 0..entry {
      if may_come_from(house, smell, source, entry) {
        is_impossible(house.doors, hop_between(house, source, entry))
      }
    }
}

// `exact` is the same house and log, with :00 for all the missing seconds.
spec fn is_on_the_minute(exact: Household, house: Household) -> Bool {
  exact.doors == house.doors
    and exact.log.size == house.log.size
    and every entry, seen in house.log {
      exact.log[entry] == Sighting { ..seen, has_seconds: true }
    }
}

// Each hop has at least as long as it would with :00, and a spreading smell keeps all its sources.
proof fn missing_seconds_do_no_harm(exact: Household, house: Household, smell: Smell, entry: Size) {
  require is_on_the_minute(exact, house), entry < house.log.size

  spec is_innocent = every each in 0..house.log.size { not beats_the_doors(exact, smell, each) }
  claim if is_innocent { not beats_the_doors(house, smell, entry) }
  claim if is_innocent and smell is :spreading {
    opening_of(house, smell, entry) <= opening_of(exact, smell, entry)
  }

  if entry > 0 {
    missing_seconds_do_no_harm(exact, house, smell, entry - 1)
    prove every source in 0..entry {
      if is_impossible(house.doors, hop_between(house, source, entry)) {
        is_impossible(exact.doors, hop_between(exact, source, entry))
      }
    }
  }
}

spec fn is_needed(house: Household, theory: Theory, invention: Size) -> Bool {
  theory.causes.get(invention) is some(entry)
    and entry < house.log.size
    and not opens_performance(house, theory.smell, entry)
    and every source in 0..entry {
      if may_come_from(house, theory.smell, source, entry) {
        needs(theory.ways, hop_between(house, source, entry), house.doors.size + invention)
      }
    }
}

fn propose(house: Household, smell: Smell, all: [Sources]) -> Theory {
  proved require are_all_sources(house, smell, all)
  claim result.smell == smell
  claim result.ways.size >= house.doors.size
  claim every way in result.ways[house.doors.size..] { is_secret_way(house, way) }
  claim result.ways.count(way => way.a == result.star or way.b == result.star) <= 4
  claim has_no_door_to_spare(result.ways[house.doors.size..])

  star = house.rooms.size
  known = Atlas(star, house.doors)
  var arrivals: List<Arrival?> = List.filled(house.log.size, none)
  var mysteries = List<Sources>()
  for entry, sources in all {
    invariant every mystery in mysteries { joins_two_rooms(house, mystery) }

    if sources.is_empty() { continue }
    arrivals[entry] = sources.find_arrival(house, known)
    if arrivals[entry] is none { mysteries.push(sources) }
  }

  supposed = secrets.suppose(house, mysteries)

  // Any entry that needs an invention will do as a wisp's reason. A spreading smell's is the first.
  var found = match smell {
    :wisp => supposed
    :spreading => secrets.with_first_causes(house, mysteries, supposed)
  }

  spec unsorted = found
  found.sort_by(secret => secret.cause)
  proof secrets.order_spares_no_door(found, unsorted)
  ways = house.doors + found.map(secret => secret.way)
  prove ways[house.doors.size..] == found.map(secret => secret.way)
  prove house.doors.count(way => way.a == star or way.b == star) == 0
  prove ways[house.doors.size..].count(way => way.a == star or way.b == star)
    == ways[house.doors.size..].count(way => way.kind is :star_door)
  whole = Atlas(star + 1, ways)
  for mystery in mysteries {
    arrival = mystery.find_arrival(house, whole) else panic("the secrets explain every mystery")
    arrivals[mystery.entry] = arrival
  }

  Theory { smell, ways, star, arrivals, causes: found.map(secret => secret.cause) }
}

fn holds_up(house: Household, all: [Sources], theory: Theory) -> Bool {
  proved require are_all_sources(house, theory.smell, all)

  theory.ways.size == house.doors.size + theory.causes.size
    and theory.ways[..house.doors.size] == house.doors
    and theory.star == house.rooms.size
    and has_true_kinds(house, theory)
    and theory.has_star() == (theory.causes.size > 0)
    and explains_the_log(house, all, theory)
    and prefers_known_doors(house, all, theory)
    and needs_each_invention(house, all, theory)
}

// The rest of the program takes each way's kind on trust.
fn has_true_kinds(house: Household, theory: Theory) -> Bool {
  claim if result {
    every at, way in theory.ways { is_of_its_kind(house, at, way) }
  }

  for at, way in theory.ways {
    is_true = match way.kind {
      :known_door => at < house.doors.size and way.b != house.rooms.size
      :star_door => at >= house.doors.size and way.b == house.rooms.size
      :passage => at >= house.doors.size and way.b != house.rooms.size
    }

    if not is_true { return false }
  }

  true
}

fn explains_the_log(house: Household, all: [Sources], theory: Theory) -> Bool {
  proved require are_all_sources(house, theory.smell, all)
  claim if result {
    every entry in 0..house.log.size { is_explained(house, theory, entry) }
  }

  if theory.arrivals.size != house.log.size { return false }
  for entry, sources in all {
    if (theory.arrivals[entry] is none) != sources.is_empty() { return false }
    arrival = theory.arrivals[entry] else continue
    if not sources.allow(house, theory.ways, arrival) { return false }
  }

  true
}

fn prefers_known_doors(house: Household, all: [Sources], theory: Theory) -> Bool {
  proved require are_all_sources(house, theory.smell, all)
  proved require every at, way in theory.ways { is_of_its_kind(house, at, way) }
  claim if result {
    every entry in 0..house.log.size {
      keeps_to_the_doors(house, theory, entry) or beats_the_doors(house, theory.smell, entry)
    }
  }

  known = Atlas(house.rooms.size, house.doors)
  for entry, sources in all {
    if not theory.is_mystery(entry) { continue }
    if sources.is_empty() or not sources.are_beyond_the_doors(house, known) { return false }
  }

  true
}

fn needs_each_invention(house: Household, all: [Sources], theory: Theory) -> Bool {
  proved require are_all_sources(house, theory.smell, all)
  claim if result {
    every at in 0..theory.causes.size { is_needed(house, theory, at) }
  }

  for invention, entry in theory.causes {
    if all[entry].is_empty() { return false }
    hops = all[entry].hops(house)
    closed = house.doors.size + invention
    others = theory.ways[..closed] + theory.ways[closed + 1..]
    times = Atlas(theory.star + 1, others).times_for(hops)
    if not is_too_far_without(theory.ways, hops, closed, times) { return false }
  }

  true
}
