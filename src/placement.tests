import ./lettering { Role, Style }
import ./samples { house_of }
import ./shapes { rect }

const rooms: List<Rect> = [rect(0, 0, 200, 200), rect(200, 0, 200, 200)]

// A label in a column that's as wide as a room.
fn at(left: Int, role: Role, text: Str, top: Int = 50) -> Label {
  lettering.set(role, text, Style { size: 20 }, left, top, 200)
}

// The first sighting is in the attic, which is on the right, and the second is in the hall.
fn passes(hoops: [Label], names: [Text] = ["Hall", "Attic"], walls: [Rect] = rooms) -> Bool {
  house = house_of("door: Hall, Attic\n1:00, W, Attic\n2:00, W, Hall")
  nameplates = List.filled_by(names.size, room => at(200 * room, :room, names[room], top: 0))
  has_sightings_in_place(house, nameplates + hoops, walls)
}

test "a hoop can't be missing, repeated, in another room or through the floor" {
  (first, second) = (at(200, :hoop, "1"), at(0, :hoop, "2"))
  expect passes([second, first])
  expect not passes([first]) and not passes([first, first]) and not passes([first, second, second])
  expect not passes([at(0, :hoop, "1"), at(200, :hoop, "2")])
  expect not passes([first, at(0, :hoop, "2", top: 190)])
}

test "rooms can't swap names, or overlap" {
  hoops = [at(200, :hoop, "1"), at(0, :hoop, "2")]
  expect not passes(hoops, names: ["Attic", "Hall"])
  expect not passes(hoops, walls: [rect(0, 0, 201, 200), rooms[1]])
}
