import ./reasoning { explain }
import ./samples { EntryCount, house_of, random_house }

fn plan_of(house: Household) -> Plan {
  lay_out(house, explain(house), Widths { room: 200, star: 300 }, (place, _) => 100 + place)
}

test "the extra room is wedged between the rooms that it opens on" {
  plan = plan_of(house_of("floor 0: A, B, C, D\n9:00, W, A\n9:00, W, D"))
  expect plan.touch(0, 4) and plan.touch(3, 4)
}

test "the extra room is on the middle tier, unless one beside it has a room for each side" {
  log = "9:00, W, A\n9:00, W, F"
  ends = "floor 4: A\nfloor 1: E\nfloor 0: F\n"
  expect plan_of(house_of(ends + "floor 3: B\nfloor 2: C, D\n" + log)).tier_of[6] == 2
  expect plan_of(house_of(ends + "floor 3: B, C\nfloor 2: D\n" + log)).tier_of[6] == 1
}

test "a long storey is folded" {
  names = List.filled_by(50, at => "R{at}").join(", ")
  expect plan_of(house_of("floor 0: {names}")).tiers.map(tier => tier.places.size)
    == [10, 10, 10, 10, 10]
}

type Rooms = Int where 1 <= it <= 40

test "every room has its own space, on its own floor" (
  seed: u32,
  rooms: Rooms,
  entries: EntryCount,
) {
  house = random_house(seed, rooms, entries)
  plan = plan_of(house)
  expect plan.rooms.size == rooms + if explain(house).has_star() { 1 } else { 0 }
  for place, box in plan.rooms {
    tier = plan.tiers[plan.tier_of[place]]
    expect box.width >= 200 and box.height >= 100 + place
    expect tier.places.has(place) and tier.outline.holds(box) and plan.bounds().holds(tier.outline)
    expect plan.rooms[..place].all(other => not other.grown(wall, wall).overlaps(box))
  }

  if plan.rooms.get(rooms) is some(star) { expect star.center().x == plan.bounds().center().x }
  floors = house.rooms.map(room => room.floor else panic("each room is given a floor"))
  for a in 0..rooms {
    for b in 0..rooms {
      if floors[a] > floors[b] { expect plan.rooms[a].bottom() < plan.rooms[b].y }
    }
  }
}
