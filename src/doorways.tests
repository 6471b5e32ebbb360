import ./household { Household }
import ./invent
import ./reasoning { explain }
import ./samples { EntryCount, RoomCount, house_of, random_house }

fn dot(at: Point) -> Rect { rect(at.x, at.y, 0, 0) }

test "a doorway joins its own two rooms, and cuts through no other" (
  seed: u32,
  rooms: RoomCount,
  entries: EntryCount,
) {
  house = random_house(seed, rooms, entries)
  theory = explain(house)
  layout = interiors.arrange(house, theory)
  for at, doorway in locate(theory, layout) {
    way = theory.ways[at]
    (a, b) = (layout.plan.rooms[way.a], layout.plan.rooms[way.b])
    match doorway {
      :door(center) | :hatch(center) => expect a.grown(wall / 2, wall / 2).holds(dot(center))
        and b.grown(wall / 2, wall / 2).holds(dot(center))
      :duct(points) => {
        expect a.holds(dot(points[0])) and b.holds(dot(points[points.size - 1]))
        for i in 2..points.size - 1 {
          (p, q) = (points[i - 1], points[i])
          run = rect(min(p.x, q.x), min(p.y, q.y), (p.x - q.x).abs(), (p.y - q.y).abs())
          expect not layout.plan.rooms.any(room => room.overlaps(run))
        }
      }
    }
  }
}

// A vent is 35 across, with its outline.
fn expect_secret_vents_clear(house: Household) {
  theory = explain(house)
  var known = List<Point>()
  for at, doorway in locate(theory, interiors.arrange(house, theory)) {
    :duct(points) = doorway else continue
    for vent in [points[0], points[points.size - 1]] {
      if at < house.doors.size {
        known.push(vent)
      } else {
        expect known.filter(
          other => (other.x - vent.x).pow(2) + (other.y - vent.y).pow(2) < 35 * 35
        ) == []
      }
    }
  }
}

test "the Cellar's secret vent doesn't hide its vent to the Hall" {
  expect_secret_vents_clear(house_of(invent.household(147, none, false)))
}

test "no secret vent touches a known one" (seed: u32, rooms: RoomCount, entries: EntryCount) {
  expect_secret_vents_clear(random_house(seed, rooms, entries))
}

test "secret vents stay clear in the narrowest room, though it has a door to every other" {
  names = List.filled_by(36, at => "R{at}")
  floors = List.filled_by(names.size, at => "floor {at / 6}: {names[at]}\n").join("")
  hub = names[each(0..names.size)]
  doors = names.filter(name => name != hub).map(name => "door: {hub}, {name}\n").join("")
  log = "9:00:00, W, {hub}\n9:00:00, W, {if hub == "R0" { "R1" } else { "R0" }}"
  expect_secret_vents_clear(house_of(floors + doors + log))
}
