import ./performances { Smell }
import ./reasoning { explain }
import ./samples { house_of }

type Rooms = Int where 2 <= it <= 60

test "an invented household is innocent only on request" (
  seed: Int,
  rooms: Rooms,
  is_innocent: Bool,
) {
  house = house_of(household(seed, rooms, is_innocent))
  expect house.rooms.size == rooms
  expect explain(house, each(Smell.all)).has_star() == not is_innocent
}

test "the seed decides the household" {
  expect household(7, none, false) == household(7, none, false)
  expect house_of(household(7, none, false)).log != house_of(household(8, none, false)).log
}
