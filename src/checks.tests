import ./household { Way }
import ./performances { Arrival, all_sources }
import ./reasoning { explain }
import ./samples { corridor, house_of }

fn passes(house: Household, theory: Theory) -> Bool {
  holds_up(house, all_sources(house, theory.smell), theory)
}

fn Theory.with_arrival(self, entry: Size, arrival: Arrival?) -> Theory {
  var arrivals = @arrivals
  arrivals[entry] = arrival
  Theory { ..self, arrivals }
}

test "the check refuses a theory that's late, or that invents too much" {
  house = house_of(corridor + "9:00:00, W, A\n9:00:39, W, C")
  right = explain(house)
  spare = Way { a: 5, b: right.star, seconds: 0, kind: :star_door }
  expect not passes(house, right.with_arrival(1, Arrival { source: 0, route: [0, 1] }))
  expect not passes(house, Theory { ..right, ways: right.ways + [spare], causes: [1, 1, 1] })
}

test "the check refuses a way that isn't of the kind that it says" {
  log = "9:00:00, W, A\n9:00:01, W, B\n9:00:02, W, C\n9:00:03, W, D\n9:00:04, W, E"
  house = house_of(corridor + log)
  right = explain(house)
  (at, kind) = (each(0..right.ways.size), each(household.WayKind.all))
  var ways = right.ways
  ways[at].kind = kind
  expect passes(house, Theory { ..right, ways }) == (kind == right.ways[at].kind)
}

test "the check refuses a theory that takes the extra room where the doors would do" {
  house = house_of(corridor + "9:00:00, W, A\n9:00:39, W, C\n9:01:19, W, A")
  right = explain(house)
  expect right.arrivals[2] == Arrival { source: 1, route: [1, 0] }
  outward = right.arrivals[1] else panic("the second entry has a source")
  shortcut = right.with_arrival(2, Arrival { source: 1, route: outward.route.reversed() })
  expect explains_the_log(house, all_sources(house, :wisp), shortcut)
    and not passes(house, shortcut)
}

test "the check refuses a wisp that skips an entry, comes from nowhere or outlasts its performance" {
  house = house_of(corridor + "9:00:00, W, A\n9:01:00, W, A\n9:02:00, W, A\n11:00:00, W, A")
  right = explain(house)
  expect not passes(house, right.with_arrival(2, Arrival { source: 0, route: [] }))
  expect not passes(house, right.with_arrival(2, none))
  expect not passes(house, right.with_arrival(3, Arrival { source: 2, route: [] }))
}

test "the check refuses a spreading smell that comes from another performance, or a later entry" {
  house = house_of(corridor + "7:00:00, W, A\n9:00:00, W, A\n9:01:00, W, A\n9:02:00, W, A")
  right = explain(house, :spreading)
  source = each(0, 1, 2, 3)
  expect passes(house, right.with_arrival(2, Arrival { source, route: [] })) == (source == 1)
}

test "the check refuses an invention that only a wisp would need" {
  house = house_of(corridor + "9:00:00, W, B\n9:00:20, W, A\n9:00:20, W, C")
  wisp = Theory { ..explain(house), smell: :spreading }
  all = all_sources(house, :spreading)
  expect explains_the_log(house, all, wisp)
  expect not prefers_known_doors(house, all, wisp) and not needs_each_invention(house, all, wisp)
}
