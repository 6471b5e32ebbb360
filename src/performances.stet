// Divides the log into performances, and times the smell's hops from one entry to another.
import ./evidence { Hop, arrives_in_time, is_impossible, is_too_far }
import ./household { Household, Sighting }
import ./routes { Atlas }

// A wisp goes from each sighting to the next. A smell that's spreading goes every way, and lingers.
pub type Smell = wisp | spreading

// After a longer silence the smell has faded, and the next sighting opens a new performance.
pub const longest_interval = 3600

// The seconds of its minute that a sighting may have been at, counted from its `at`.
spec fn leeway(seen: Sighting) -> Int {
  if seen.has_seconds { 1 } else { 60 }
}

// Some reading of the two times puts them at least this far apart, whichever came first.
spec fn may_be_apart(a: Sighting, b: Sighting, seconds: Int) -> Bool {
  any i in 0..leeway(a) {
    any j in 0..leeway(b) { ((b.at + j) - (a.at + i)).abs() >= seconds }
  }
}

// It's the time between the sightings, or the longest that they allow if either lacks seconds.
pub spec fn is_time_between(before: Sighting, after: Sighting, seconds: Int) -> Bool {
  if before.has_seconds and after.has_seconds { return seconds == after.at - before.at }
  may_be_apart(before, after, seconds) and not may_be_apart(before, after, seconds + 1)
}

fn time_between(before: Sighting, after: Sighting) -> Int {
  claim is_time_between(before, after, result)

  if before.has_seconds and after.has_seconds { return after.at - before.at }
  max(after.latest() - before.at, before.latest() - after.at)
}

// A doubtful silence may have been over an hour, or may not.
type Silence = short | doubtful | long

// Some reading of the two times puts the second no more than this long after the first.
spec fn may_be_within(a: Sighting, b: Sighting, seconds: Int) -> Bool {
  any i in 0..leeway(a) {
    any j in 0..leeway(b) { (b.at + j) - (a.at + i) <= seconds }
  }
}

fn silence_between(before: Sighting, after: Sighting) -> Silence {
  claim (result is :short) == (time_between(before, after) <= 3600)
  claim (result is :long) == not may_be_within(before, after, 3600)

  if time_between(before, after) <= longest_interval { return :short }
  if after.at - before.latest() <= longest_interval { :doubtful } else { :long }
}

// The known doors can bring the smell to `entry` in time from some earlier one, as far back as
// `first`. A smell that's lingering takes no doors at all.
spec fn is_in_reach(house: Household, first: Int, entry: Int) -> Bool {
  0 <= first and entry < house.log.size and any source in first..entry {
    not is_impossible(house.doors, hop_between(house, source, entry))
  }
}

// The first entry of this one's performance.
pub spec fn opening_of(house: Household, smell: Smell, entry: Size) -> Size {
  claim result <= entry

  if not (0 < entry < house.log.size) { return entry }
  first = opening_of(house, smell, entry - 1)
  match silence_between(house.log[entry - 1], house.log[entry]) {
    :short => first
    :doubtful => if smell is :spreading and is_in_reach(house, first, entry) {
      first
    } else {
      entry
    }
    :long => entry
  }
}

pub spec fn opens_performance(house: Household, smell: Smell, entry: Size) -> Bool {
  opening_of(house, smell, entry) == entry
}

// The hop that would bring the smell from the entry at `source` to a later one.
pub fn hop_between(house: Household, source: Size, entry: Size) -> Hop {
  require source < entry < house.log.size
  claim result.from == house.log[source].room
    and result.to == house.log[entry].room
    and is_time_between(house.log[source], house.log[entry], result.seconds)
    and result.is_exact == (house.log[source].has_seconds and house.log[entry].has_seconds)

  (before, after) = (house.log[source], house.log[entry])
  Hop {
    from: before.room,
    to: after.room,
    seconds: time_between(before, after),
    is_exact: before.has_seconds and after.has_seconds,
  }
}

// The entry at `source` is earlier in the same performance, and for a wisp, it's the one before.
pub spec fn may_come_from(house: Household, smell: Smell, source: Int, entry: Int) -> Bool {
  0 <= source < entry < house.log.size
    and (smell is :spreading or source == entry - 1)
    and source >= opening_of(house, smell, entry)
}

// The smell may have come to `entry` from any earlier one, as far back as `first`.
pub data Sources { first: Size, entry: Size }

pub spec fn are_sources_of(house: Household, smell: Smell, sources: Sources, entry: Int) -> Bool {
  sources.entry == entry
    and sources.first <= entry < house.log.size
    and (sources.first == entry) == opens_performance(house, smell, entry)
    and every source in 0..entry {
      may_come_from(house, smell, source, entry) == (source >= sources.first)
    }
}

// For each entry of the log. One that opens a performance has none.
pub fn all_sources(house: Household, smell: Smell) -> List<Sources> {
  claim result.size == house.log.size
  claim every entry, sources in result { are_sources_of(house, smell, sources, entry) }

  known = Atlas(house.rooms.size, house.doors)
  var all = List<Sources>(), opening: Size = 0
  for entry in 0..house.log.size {
    invariant opening == opening_of(house, smell, max(entry - 1, 0))

    goes_on = entry > 0 and match silence_between(house.log[entry - 1], house.log[entry]) {
      :short => true
      :doubtful =>
        smell is :spreading and can_reach(house, known, Sources { first: opening, entry })
      :long => false
    }

    if not goes_on { opening = entry }
    all.push(Sources {
      first: if smell is :wisp { max(opening, entry - 1) } else { opening },
      entry,
    })
  }

  all
}

fn can_reach(house: Household, known: Atlas, sources: Sources) -> Bool {
  require sources.first < sources.entry < house.log.size
  claim result == is_in_reach(house, sources.first, sources.entry)

  // A smell that's lingering needs no search, however long its performance has been.
  (first, entry) = (sources.first, sources.entry)
  if house.log[first..entry].find_last_where(seen => seen.room == house.log[entry].room) is some(at)
      and arrives_in_time(house.doors, [], hop_between(house, first + at, entry)) {
    return true
  }

  hops = sources.hops(house)
  if is_too_far(house.doors, hops, known.times_for(hops)) { return false }
  (nearest, route) = known.nearest(hops) else panic("some source isn't too far")
  if not arrives_in_time(house.doors, route, hops[nearest]) { panic("a route failed its check") }
  true
}

pub fn Sources.is_empty(self) -> Bool { @first == @entry }

// In the order of the log.
pub fn Sources.hops(self, house: Household) -> List<Hop> {
  require @first <= @entry < house.log.size
  claim result.size == @entry - @first
  claim every source in @first..@entry {
    result[source - @first] == hop_between(house, source, @entry)
  }

  List.filled_by(@entry - @first, at => hop_between(house, @first + at, @entry))
}
