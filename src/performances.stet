// Divides the log into performances, times the smell's hops from one entry to another, and finds
// which earlier entry each one came from.
import ./evidence { Hop, arrives_in_time, explains, is_impossible, is_too_far }
import ./household { Household, Sighting, Way }
import ./routes { Atlas }

// A wisp goes from each sighting to the next. A smell that's spreading goes every way, and lingers.
pub type Smell = wisp | spreading

// After a longer silence the smell has faded, and the next sighting opens a new performance.
pub const longest_interval = 3600

// The seconds of its minute that a sighting may have been at, counted from its `at`.
spec fn leeway(seen: Sighting) -> Int {
  if seen.has_seconds { 1 } else { 60 }
}

// Some reading of the two times puts them at least this far apart, whichever came first.
spec fn may_be_apart(a: Sighting, b: Sighting, seconds: Int) -> Bool {
  any i in 0..leeway(a) {
    any j in 0..leeway(b) { ((b.at + j) - (a.at + i)).abs() >= seconds }
  }
}

// It's the time between the sightings, or the longest that they allow if either lacks seconds.
pub spec fn is_time_between(before: Sighting, after: Sighting, seconds: Int) -> Bool {
  if before.has_seconds and after.has_seconds { return seconds == after.at - before.at }
  may_be_apart(before, after, seconds) and not may_be_apart(before, after, seconds + 1)
}

fn time_between(before: Sighting, after: Sighting) -> Int {
  claim is_time_between(before, after, result)

  if before.has_seconds and after.has_seconds { return after.at - before.at }
  max(after.latest() - before.at, before.latest() - after.at)
}

// A doubtful silence may have been over an hour, or may not.
type Silence = short | doubtful | long

// Some reading of the two times puts the second no more than this long after the first.
spec fn may_be_within(a: Sighting, b: Sighting, seconds: Int) -> Bool {
  any i in 0..leeway(a) {
    any j in 0..leeway(b) { (b.at + j) - (a.at + i) <= seconds }
  }
}

fn silence_between(before: Sighting, after: Sighting) -> Silence {
  claim (result is :short) == (time_between(before, after) <= 3600)
  claim (result is :long) == not may_be_within(before, after, 3600)

  if time_between(before, after) <= longest_interval { return :short }
  if after.at - before.latest() <= longest_interval { :doubtful } else { :long }
}

// The known doors can bring the smell to `entry` in time from some earlier one, as far back as
// `first`. A smell that's lingering takes no doors at all.
spec fn is_in_reach(house: Household, first: Int, entry: Int) -> Bool {
  0 <= first and entry < house.log.size and any source in first..entry {
    not is_impossible(house.doors, hop_between(house, source, entry))
  }
}

// The first entry of this one's performance.
pub spec fn opening_of(house: Household, smell: Smell, entry: Size) -> Size {
  claim result <= entry

  if not (0 < entry < house.log.size) { return entry }
  first = opening_of(house, smell, entry - 1)
  match silence_between(house.log[entry - 1], house.log[entry]) {
    :short => first
    :doubtful => if smell is :spreading and is_in_reach(house, first, entry) {
      first
    } else {
      entry
    }
    :long => entry
  }
}

pub spec fn opens_performance(house: Household, smell: Smell, entry: Size) -> Bool {
  opening_of(house, smell, entry) == entry
}

// The hop that would bring the smell from the entry at `source` to a later one.
pub fn hop_between(house: Household, source: Size, entry: Size) -> Hop {
  require source < entry < house.log.size
  claim result.from == house.log[source].room
    and result.to == house.log[entry].room
    and is_time_between(house.log[source], house.log[entry], result.seconds)
    and result.is_exact == (house.log[source].has_seconds and house.log[entry].has_seconds)

  (before, after) = (house.log[source], house.log[entry])
  Hop {
    from: before.room,
    to: after.room,
    seconds: time_between(before, after),
    is_exact: before.has_seconds and after.has_seconds,
  }
}

// The entry at `source` is earlier in the same performance, and for a wisp, it's the one before.
pub spec fn may_come_from(house: Household, smell: Smell, source: Int, entry: Int) -> Bool {
  0 <= source < entry < house.log.size
    and (smell is :spreading or source == entry - 1)
    and source >= opening_of(house, smell, entry)
}

// The smell may have come to `entry` from any earlier one, as far back as `first`. `in_same_room`
// is the first of those that's in the entry's own room.
pub data Sources { first: Size, entry: Size, in_same_room: Size? }

// The smell came from the entry at `source`, by the ways at these positions.
pub data Arrival { source: Size, route: List<Size> }

spec fn are_sources_of(house: Household, smell: Smell, sources: Sources, entry: Int) -> Bool {
  sources.entry == entry
    and sources.first <= entry < house.log.size
    and (sources.first == entry) == opens_performance(house, smell, entry)
    and every source in 0..entry {
      may_come_from(house, smell, source, entry) == (source >= sources.first)
    }
    and if sources.first < entry and sources.in_same_room is none {
      house.log[sources.first].room != house.log[entry].room
    }
}

pub spec fn are_all_sources(house: Household, smell: Smell, all: [Sources]) -> Bool {
  all.size == house.log.size
    and every entry, sources in all { are_sources_of(house, smell, sources, entry) }
}

// For each entry of the log. One that opens a performance has none.
pub fn all_sources(house: Household, smell: Smell) -> List<Sources> {
  claim are_all_sources(house, smell, result)

  known = Atlas(house.rooms.size, house.doors)

  // The smell may go on from any entry since `first`. `first_in` has the first of those in each
  // room, so that lingering needs no search, however long a performance has been.
  var all = List<Sources>(), first: Size = 0, first_in = Map<Size, Size>()
  for entry, seen in house.log {
    invariant first
      == if smell is :wisp {
        max(entry - 1, 0)
      } else {
        opening_of(house, smell, max(entry - 1, 0))
      }

    invariant entry == 0 or first_in.has(house.log[first].room)

    earlier = Sources { first, entry, in_same_room: first_in.get(seen.room) }
    goes_on = entry > 0 and match silence_between(house.log[entry - 1], seen) {
      :short => true
      :doubtful => smell is :spreading and can_reach(house, known, earlier)
      :long => false
    }

    all.push(if goes_on { earlier } else { Sources { first: entry, entry, in_same_room: none } })

    // A wisp leaves each sighting behind, as any smell does a performance that's over.
    if smell is :wisp or not goes_on {
      first = entry
      first_in.clear()
    }

    if not first_in.has(seen.room) { first_in[seen.room] = entry }
  }

  all
}

// The claims about performances rest on this answer, and the search isn't proved. So either way,
// its evidence is checked here. The theory's own check comes too late, as it trusts `all_sources`.
fn can_reach(house: Household, known: Atlas, sources: Sources) -> Bool {
  require sources.first < sources.entry < house.log.size
  claim result == is_in_reach(house, sources.first, sources.entry)

  found = sources.find_arrival(house, known)
  is_borne_out = match found {
    some(arrival) => sources.allow(house, house.doors, arrival)
    none => sources.are_beyond_the_doors(house, known)
  }

  if not is_borne_out { panic("a search of the known doors failed its check") }
  found is not none
}

pub fn Sources.is_empty(self) -> Bool { @first == @entry }

// In the order of the log.
pub fn Sources.hops(self, house: Household) -> List<Hop> {
  require @first <= @entry < house.log.size
  claim result.size == @entry - @first
  claim every source in @first..@entry {
    result[source - @first] == hop_between(house, source, @entry)
  }

  List.filled_by(@entry - @first, at => hop_between(house, @first + at, @entry))
}

// The smell lingers if it can, or else comes from the nearest source that's in time.
pub fn Sources.find_arrival(self, house: Household, atlas: Atlas) -> Arrival? {
  if @in_same_room is some(source) { return Arrival { source, route: [] } }
  (at, route) = try atlas.nearest(@hops(house))
  Arrival { source: @first + at, route }
}

// Checks that the arrival is from one of these sources, and is in time.
pub fn Sources.allow(self, house: Household, ways: [Way], arrival: Arrival) -> Bool {
  require @entry < house.log.size
  claim if result {
    @first <= arrival.source < @entry
      and explains(ways, arrival.route, hop_between(house, arrival.source, @entry))
  }

  @first <= arrival.source < @entry
    and arrives_in_time(ways, arrival.route, hop_between(house, arrival.source, @entry))
}

// Checks that the known doors are too slow from every one of these sources.
pub fn Sources.are_beyond_the_doors(self, house: Household, known: Atlas) -> Bool {
  require @first < @entry < house.log.size
  claim if result {
    every source in @first..@entry {
      is_impossible(house.doors, hop_between(house, source, @entry))
    }
  }

  hops = @hops(house)
  is_too_far(house.doors, hops, known.times_for(hops))
}
