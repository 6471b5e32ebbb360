// Divides the log into performances, and times the smell's hops from one entry to another.
import ./evidence { Hop }
import ./household { Household, Sighting }

// After a longer silence the smell has faded, and the next sighting opens a new performance.
pub const longest_interval = 3600

// The seconds of its minute that a sighting may have been at, counted from its `at`.
spec fn leeway(seen: Sighting) -> Int {
  if seen.has_seconds { 1 } else { 60 }
}

// Some reading of the two times puts them at least this far apart, whichever came first.
spec fn may_be_apart(a: Sighting, b: Sighting, seconds: Int) -> Bool {
  any i in 0..leeway(a) {
    any j in 0..leeway(b) { ((b.at + j) - (a.at + i)).abs() >= seconds }
  }
}

// It's the time between the sightings, or the longest that they allow if either lacks seconds.
pub spec fn is_time_between(before: Sighting, after: Sighting, seconds: Int) -> Bool {
  if before.has_seconds and after.has_seconds { return seconds == after.at - before.at }
  may_be_apart(before, after, seconds) and not may_be_apart(before, after, seconds + 1)
}

fn time_between(before: Sighting, after: Sighting) -> Int {
  claim is_time_between(before, after, result)

  if before.has_seconds and after.has_seconds { return after.at - before.at }
  max(after.latest() - before.at, before.latest() - after.at)
}

pub fn opens_performance(house: Household, entry: Size) -> Bool {
  require entry < house.log.size
  claim result == (entry == 0 or time_between(house.log[entry - 1], house.log[entry]) > 3600)

  entry == 0 or time_between(house.log[entry - 1], house.log[entry]) > longest_interval
}

// The hop that would bring the smell from the entry at `source` to a later one.
pub fn hop_between(house: Household, source: Size, entry: Size) -> Hop {
  require source < entry < house.log.size
  claim result.from == house.log[source].room
    and result.to == house.log[entry].room
    and is_time_between(house.log[source], house.log[entry], result.seconds)
    and result.is_exact == (house.log[source].has_seconds and house.log[entry].has_seconds)

  (before, after) = (house.log[source], house.log[entry])
  Hop {
    from: before.room,
    to: after.room,
    seconds: time_between(before, after),
    is_exact: before.has_seconds and after.has_seconds,
  }
}
