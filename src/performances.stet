// Divides the log into performances, and times the smell's hops from one entry to another.
import ./evidence { Hop }
import ./household { Household, Sighting }

// A wisp goes from each sighting to the next. A smell that's spreading goes every way, and lingers.
pub type Smell = wisp | spreading

// After a longer silence the smell has faded, and the next sighting opens a new performance.
pub const longest_interval = 3600

// The seconds of its minute that a sighting may have been at, counted from its `at`.
spec fn leeway(seen: Sighting) -> Int {
  if seen.has_seconds { 1 } else { 60 }
}

// Some reading of the two times puts them at least this far apart, whichever came first.
spec fn may_be_apart(a: Sighting, b: Sighting, seconds: Int) -> Bool {
  any i in 0..leeway(a) {
    any j in 0..leeway(b) { ((b.at + j) - (a.at + i)).abs() >= seconds }
  }
}

// It's the time between the sightings, or the longest that they allow if either lacks seconds.
pub spec fn is_time_between(before: Sighting, after: Sighting, seconds: Int) -> Bool {
  if before.has_seconds and after.has_seconds { return seconds == after.at - before.at }
  may_be_apart(before, after, seconds) and not may_be_apart(before, after, seconds + 1)
}

fn time_between(before: Sighting, after: Sighting) -> Int {
  claim is_time_between(before, after, result)

  if before.has_seconds and after.has_seconds { return after.at - before.at }
  max(after.latest() - before.at, before.latest() - after.at)
}

pub fn opens_performance(house: Household, entry: Size) -> Bool {
  require entry < house.log.size
  claim result == (entry == 0 or time_between(house.log[entry - 1], house.log[entry]) > 3600)

  entry == 0 or time_between(house.log[entry - 1], house.log[entry]) > longest_interval
}

// The hop that would bring the smell from the entry at `source` to a later one.
pub fn hop_between(house: Household, source: Size, entry: Size) -> Hop {
  require source < entry < house.log.size
  claim result.from == house.log[source].room
    and result.to == house.log[entry].room
    and is_time_between(house.log[source], house.log[entry], result.seconds)
    and result.is_exact == (house.log[source].has_seconds and house.log[entry].has_seconds)

  (before, after) = (house.log[source], house.log[entry])
  Hop {
    from: before.room,
    to: after.room,
    seconds: time_between(before, after),
    is_exact: before.has_seconds and after.has_seconds,
  }
}

// The entry at `source` is earlier in the same performance, and for a wisp, it's the one before.
pub spec fn may_come_from(house: Household, smell: Smell, source: Int, entry: Int) -> Bool {
  0 <= source < entry < house.log.size
    and (smell is :spreading or source == entry - 1)
    and every later in source + 1..entry + 1 { not opens_performance(house, later) }
}

// The smell may have come to `entry` from any earlier one, as far back as `first`.
pub data Sources { first: Size, entry: Size }

pub spec fn are_sources_of(house: Household, smell: Smell, sources: Sources, entry: Int) -> Bool {
  sources.entry == entry
    and sources.first <= entry < house.log.size
    and (sources.first == entry) == opens_performance(house, entry)
    and every source in 0..entry {
      may_come_from(house, smell, source, entry) == (source >= sources.first)
    }
}

// For each entry of the log. One that opens a performance has none.
pub fn all_sources(house: Household, smell: Smell) -> List<Sources> {
  claim result.size == house.log.size
  claim every entry, sources in result { are_sources_of(house, smell, sources, entry) }

  var all = List<Sources>(), opening: Size = 0
  for entry in 0..house.log.size {
    invariant opening == 0 or (opening < entry and opens_performance(house, opening))
    invariant every later in opening + 1..entry { not opens_performance(house, later) }

    if opens_performance(house, entry) { opening = entry }
    all.push(Sources {
      first: if smell is :wisp { max(opening, entry - 1) } else { opening },
      entry,
    })
  }

  all
}

pub fn Sources.is_empty(self) -> Bool { @first == @entry }

// In the order of the log.
pub fn Sources.hops(self, house: Household) -> List<Hop> {
  require @first <= @entry < house.log.size
  claim result.size == @entry - @first
  claim every source in @first..@entry {
    result[source - @first] == hop_between(house, source, @entry)
  }

  List.filled_by(@entry - @first, at => hop_between(house, @first + at, @entry))
}
