import ./household { Sighting, Way }
import ./samples { EntryCount, RoomCount, corridor, house_of, longest_gap, random_house }

// Each invented way's two ends, with * for the extra room.
fn inventions(text: Str) -> List<Text> {
  house = house_of(text)
  names = house.rooms.map(room => room.name) + ["*"]
  explain(house).ways[house.doors.size..].map(way => names[way.a] + names[way.b]).sorted()
}

test "a log that leaves just enough time is innocent" {
  expect inventions(corridor + "9:00:00, W, A\n9:00:40, W, C") == []
  expect inventions(corridor + "9:00:00, W, A\n9:00:39, W, C") == ["A*", "C*"]
}

test "one sighting, or none, or a smell that stays put, is innocent" {
  expect inventions(corridor + each("", "9:00, W, A", "9:00, W, A\n9:00, V, A")) == []
}

test "two rooms at once take the extra room" {
  expect inventions(corridor + "9:00:00, W, A\n9:00:00, V, B") == ["A*", "B*"]
}

test "a room with no doors is a mystery until the smell has had an hour to fade" {
  shed = corridor + "floor 0: A, B, C, D, E, F, Shed\n9:00:00, W, A\n"
  expect inventions(shed + "10:00:00, W, Shed") == ["A*", "Shed*"]
  expect inventions(shed + "10:00:01, W, Shed") == []
}

test "one secret serves a slower mystery nearby" {
  expect inventions(corridor + "9:00:00, W, A\n9:00:25, W, F\n9:00:26, W, B") == ["B*", "F*"]
}

test "passages are supposed when the extra room's doors run out" {
  log = "9:00:00, W, A\n9:00:01, W, B\n9:00:02, W, C\n9:00:03, W, D\n9:00:04, W, E"
  expect inventions(corridor + log) == ["A*", "B*", "C*", "D*", "DE"]
}

// A plain model: the seconds from each place to each other, by Floyd and Warshall's method.
fn distances(house: Household, ways: [Way]) -> List<List<Int>> {
  count = house.rooms.size + 1
  var apart =
    List.filled_by(count, a => List.filled_by(count, b => if a == b { 0 } else { 99_999 }))
  for way in ways {
    apart[way.a][way.b] = min(apart[way.a][way.b], way.seconds)
    apart[way.b][way.a] = apart[way.a][way.b]
  }

  for via in 0..count {
    for a in 0..count {
      for b in 0..count {
        apart[a][b] = min(apart[a][b], apart[a][via] + apart[via][b])
      }
    }
  }

  apart
}

// The entries that a wisp can't get to in time.
fn unexplained(house: Household, ways: [Way]) -> List<Int> {
  apart = distances(house, ways)
  var late = List<Int>()
  for entry in 1..house.log.size {
    (before, after) = (house.log[entry - 1], house.log[entry])
    gap = longest_gap(before, after)
    if gap <= 3600 and gap < apart[before.room][after.room] { late.push(entry) }
  }

  late
}

test "a wisp agrees with a plain model" (seed: u32, rooms: RoomCount, entries: EntryCount) {
  house = random_house(seed, rooms, entries)
  theory = explain(house)
  mysteries = unexplained(house, house.doors)
  expect theory.has_star() == not mysteries.is_empty()
  for entry in 0..entries { expect theory.is_mystery(entry) == mysteries.has(entry) }

  expect unexplained(house, theory.ways) == []
  invented = theory.ways[house.doors.size..]
  for at, way in invented {
    expect unexplained(house, theory.ways.filter(other => other != way)).has(theory.causes[at])
  }

  expect_within_limits(theory, invented)
}

// A passage is only supposed if replacing it would give the extra room more than four doors.
fn expect_within_limits(theory: Theory, invented: [Way]) {
  doors = invented.filter(way => way.b == theory.star).map(way => way.a)
  expect doors.size <= 4
  for way in invented.filter(each => each.b != theory.star) {
    expect Set.of(doors + [way.a, way.b]).size > 4
  }
}

// For each entry, the time since each earlier one of its performance, by that one's position.
fn gaps_in_performances(house: Household) -> List<List<(Int, Int)>> {
  known = distances(house, house.doors)
  var gaps = List<List<(Int, Int)>>(), earlier = List<Int>()
  for entry, seen in house.log {
    if entry > 0 {
      (shortest, longest) = samples.shortest_and_longest_gap(house.log[entry - 1], seen)
      is_reached = earlier.any(source => {
        known[house.log[source].room][seen.room] <= longest_gap(house.log[source], seen)
      })

      if shortest > 3600 or (longest > 3600 and not is_reached) { earlier.clear() }
    }

    gaps.push(earlier.map(source => (source, longest_gap(house.log[source], seen))))
    earlier.push(entry)
  }

  gaps
}

// The nearest entry that's in time, as the seconds of its route and then its position.
fn nearest_in_time(
  house: Household,
  apart: [List<Int>],
  gaps: [(Int, Int)],
  entry: Size,
) -> (Int, Int)? {
  var timely = List<(Int, Int)>()
  for (source, gap) in gaps {
    seconds = apart[house.log[source].room][house.log[entry].room]
    if seconds <= gap { timely.push((seconds, source)) }
  }

  timely.min()
}

fn expect_to_spread_as_modeled(house: Household) {
  theory = explain(house, :spreading)
  gaps = gaps_in_performances(house)
  (known, whole) = (distances(house, house.doors), distances(house, theory.ways))
  for entry, seen in house.log {
    lingers =
      gaps[entry].first_where(gap => house.log[gap.0].room == seen.room).map(gap => (0, gap.0))
    innocent = lingers else nearest_in_time(house, known, gaps[entry], entry)
    expect theory.is_mystery(entry) == (innocent is none and not gaps[entry].is_empty())
    found = theory.arrivals[entry].map(
      came => (came.route.sum(step => Int(theory.ways[step].seconds)), Int(came.source))
    )

    expect (found is none) == gaps[entry].is_empty()
    expect found == (innocent else nearest_in_time(house, whole, gaps[entry], entry))
  }

  invented = theory.ways[house.doors.size..]
  for at, way in invented {
    apart = distances(house, theory.ways.filter(other => other != way))
    expect theory.causes[at] == List.filled_by(gaps.size, entry => entry).first_where(entry => {
      not gaps[entry].is_empty() and nearest_in_time(house, apart, gaps[entry], entry) is none
    })
  }

  expect_within_limits(theory, invented)
  expect explain(house).has_star() or not theory.has_star()
}

test "a spreading smell agrees with a plain model" (
  seed: u32,
  rooms: RoomCount,
  entries: EntryCount,
) {
  expect_to_spread_as_modeled(random_house(seed, rooms, entries))
}

test "a spreading smell agrees with the model on hourly rounds, when many silences are doubtful" {
  for seed in 0..1000 { expect_to_spread_as_modeled(samples.hourly_house(seed)) }
}

test "a spreading smell agrees with the model in a hurry, when inventions stand in for one another" {
  for seed in 0..300 {
    house = random_house(u32(seed), 12, 25)
    log = house.log.map(seen => Sighting { ..seen, at: seen.at % 3600 / 12, has_seconds: true })

    expect_to_spread_as_modeled(Household { ..house, log: household.in_order_of_time(log) })
  }
}

test "leaving out :00 never makes a mystery of an innocent log" {
  smell = each(Smell.all)
  for seed in 0..1000 {
    house = samples.hourly_house(seed)
    exact = Household {
      ..house,
      log: house.log.map(seen => Sighting { ..seen, has_seconds: true }),
    }

    expect explain(exact, smell).has_star() or not explain(house, smell).has_star()
  }
}
