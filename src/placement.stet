// What it means for a sighting to be in its proper room on the finished page, and a check of that.
// The layout's arithmetic needs no proof, since this has the last word.
import ./household { Household }
import ./lettering { Label }
import ./shapes { Rect }

// The entry's number is on a hoop, within the same walls as the name of the entry's room.
pub spec fn is_in_its_room(house: Household, entry: Size, labels: [Label], rooms: [Rect]) -> Bool {
  seen = house.log.get(entry) else return false
  room = house.rooms.get(seen.room) else return false
  walls = rooms.get(seen.room) else return false
  (any label in labels { label.role == :hoop and reads(label, "{entry + 1}", walls) })
    and any label in labels { label.role == :room and reads(label, room.name, walls) }
}

pub spec fn stand_apart(rooms: [Rect]) -> Bool {
  every j in 0..rooms.size {
    every i in 0..j { not rooms[i].overlaps(rooms[j]) }
  }
}

// Spaces don't count, since a line may break at one, or inside a long word.
fn reads(label: Label, text: Str, walls: Rect) -> Bool {
  label.text().replace(" ", "") == text.replace(" ", "")
    and label.lines.all(line => walls.holds(line.box))
}

pub fn has_sightings_in_place(house: Household, labels: [Label], rooms: [Rect]) -> Bool {
  claim if result {
    every entry in 0..house.log.size { is_in_its_room(house, entry, labels, rooms) }
  }

  claim if result { labels.count(label => label.role == :hoop) == house.log.size }
  claim if result { stand_apart(rooms) }

  nameplates = labels.filter(label => label.role == :room)
  hoops =
    labels.filter(label => label.role == :hoop).sorted_by(label => label.text().to_int() else 0)
  if hoops.size != house.log.size or nameplates.size != house.rooms.size { return false }
  for entry, seen in house.log {
    walls = rooms.get(seen.room) else return false
    room = house.rooms.get(seen.room) else return false
    if not reads(hoops[entry], "{entry + 1}", walls) { return false }
    if not reads(nameplates[seen.room], room.name, walls) { return false }
  }

  for at, room in rooms {
    if rooms[..at].any(other => other.overlaps(room)) { return false }
  }

  true
}
