import ./samples { EntryCount, RoomCount, house_of, longest_gap, random_house }

const corridor = "door: A, B\ndoor: B, C\ndoor: C, D\ndoor: D, E\ndoor: E, F\n"

// Each invented way's two ends, with * for the extra room.
fn inventions(text: Str) -> List<Text> {
  house = house_of(text)
  names = house.rooms.map(room => room.name) + ["*"]
  explain(house).ways[house.doors.size..].map(way => names[way.a] + names[way.b]).sorted()
}

test "a log that leaves just enough time is innocent" {
  expect inventions(corridor + "9:00:00, W, A\n9:00:40, W, C") == []
  expect inventions(corridor + "9:00:00, W, A\n9:00:39, W, C") == ["A*", "C*"]
}

test "one sighting, or none, or a smell that stays put, is innocent" {
  expect inventions(corridor + each("", "9:00, W, A", "9:00, W, A\n9:00, V, A")) == []
}

test "two rooms at once take the extra room" {
  expect inventions(corridor + "9:00:00, W, A\n9:00:00, V, B") == ["A*", "B*"]
}

test "a room with no doors is a mystery until the smell has had an hour to fade" {
  shed = corridor + "floor 0: A, B, C, D, E, F, Shed\n9:00:00, W, A\n"
  expect inventions(shed + "10:00:00, W, Shed") == ["A*", "Shed*"]
  expect inventions(shed + "10:00:01, W, Shed") == []
}

test "one secret serves a slower mystery nearby" {
  expect inventions(corridor + "9:00:00, W, A\n9:00:25, W, F\n9:00:26, W, B") == ["B*", "F*"]
}

test "passages are supposed when the extra room's doors run out" {
  log = "9:00:00, W, A\n9:00:01, W, B\n9:00:02, W, C\n9:00:03, W, D\n9:00:04, W, E"
  expect inventions(corridor + log) == ["A*", "B*", "C*", "D*", "DE"]
}

fn Theory.with_arrival(self, entry: Size, arrival: Arrival?) -> Theory {
  var arrivals = @arrivals
  arrivals[entry] = arrival
  Theory { ..self, arrivals }
}

test "the check refuses a theory that's late, or that invents too much" {
  house = house_of(corridor + "9:00:00, W, A\n9:00:39, W, C")
  right = explain(house)
  spare = Way { a: 5, b: right.star, seconds: 0 }
  expect not holds_up(house, right.with_arrival(1, Arrival { source: 0, route: [0, 1] }))
  expect not holds_up(house, Theory { ..right, ways: right.ways + [spare], causes: [1, 1, 1] })
}

test "the check refuses a theory that takes the extra room where the doors would do" {
  house = house_of(corridor + "9:00:00, W, A\n9:00:39, W, C\n9:01:19, W, A")
  right = explain(house)
  expect right.arrivals[2] == Arrival { source: 1, route: [1, 0] }
  outward = right.arrivals[1] else panic("the second entry has a source")
  shortcut = right.with_arrival(2, Arrival { source: 1, route: outward.route.reversed() })
  expect explains_the_log(house, shortcut) and not holds_up(house, shortcut)
}

test "the check refuses a wisp that skips an entry, comes from nowhere or outlasts its performance" {
  house = house_of(corridor + "9:00:00, W, A\n9:01:00, W, A\n9:02:00, W, A\n11:00:00, W, A")
  right = explain(house)
  expect not holds_up(house, right.with_arrival(2, Arrival { source: 0, route: [] }))
  expect not holds_up(house, right.with_arrival(2, none))
  expect not holds_up(house, right.with_arrival(3, Arrival { source: 2, route: [] }))
}

// A plain model: the entries that the smell can't get to in time, by Floyd and Warshall's method.
fn unexplained(house: Household, ways: [Way]) -> List<Int> {
  count = house.rooms.size + 1
  var apart =
    List.filled_by(count, a => List.filled_by(count, b => if a == b { 0 } else { 99_999 }))
  for way in ways {
    apart[way.a][way.b] = min(apart[way.a][way.b], way.seconds)
    apart[way.b][way.a] = apart[way.a][way.b]
  }

  for via in 0..count {
    for a in 0..count {
      for b in 0..count {
        apart[a][b] = min(apart[a][b], apart[a][via] + apart[via][b])
      }
    }
  }

  var late = List<Int>()
  for entry in 1..house.log.size {
    (before, after) = (house.log[entry - 1], house.log[entry])
    gap = longest_gap(before, after)
    if gap <= 3600 and gap < apart[before.room][after.room] { late.push(entry) }
  }

  late
}

test "agrees with a plain model" (seed: u32, rooms: RoomCount, entries: EntryCount) {
  house = random_house(seed, rooms, entries)
  theory = explain(house)
  mysteries = unexplained(house, house.doors)
  expect theory.has_star() == not mysteries.is_empty()
  for entry in 0..entries { expect theory.is_mystery(entry) == mysteries.has(entry) }

  expect unexplained(house, theory.ways) == []
  invented = theory.ways[house.doors.size..]
  for at, way in invented {
    expect unexplained(house, theory.ways.filter(other => other != way)).has(theory.causes[at])
  }

  // A passage is only supposed if replacing it would give the extra room more than four doors.
  doors = invented.filter(way => way.b == theory.star).map(way => way.a)
  expect doors.size <= 4
  for way in invented.filter(each => each.b != theory.star) {
    expect Set.of(doors + [way.a, way.b]).size > 4
  }
}
