import ./reasoning { explain }
import ./samples { EntryCount, RoomCount, house_of, random_house }

fn flight_points(house: Household, layout: Layout) -> List<Point> {
  theory = explain(house)
  fly(house, theory, layout, doorways.locate(theory, layout)).strands
    .flat_map(strand => strand.points)
}

test "the smoke goes through every hoop in order" (
  seed: u32,
  rooms: RoomCount,
  entries: EntryCount,
) {
  house = random_house(seed, rooms, entries)
  layout = interiors.arrange(house, explain(house))
  hoops = layout.hoop_centers()
  var passed = 0
  for at in flight_points(house, layout) {
    if hoops.get(passed) == at { passed += 1 }
  }

  expect passed == entries
}

test "the smoke swings through the extra room" {
  house = house_of("door: A, B\n9:00:00, W, A\n9:00:01, W, B")
  layout = interiors.arrange(house, explain(house))
  star = layout.plan.rooms[2]
  expect flight_points(house, layout).any(at => star.holds(shapes.rect(at.x, at.y, 0, 0)))
}
