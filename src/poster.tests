import ./account
import ./lettering { Role }
import ./performances { Smell }
import ./reasoning { explain }
import ./samples { EntryCount, RoomCount, house_of, random_house }

fn poster_of(house: Household, smell: Smell = :wisp) -> Poster {
  compose(house, explain(house, smell))
}

fn Poster.texts(self, role: Role, within: Rect) -> List<Text> {
  @art.labels
    .filter(label => label.role == role and within.holds(label.box))
    .map(label => label.text())
}

// A name may have been broken across lines.
fn unspaced(texts: [Text]) -> List<Text> { texts.map(text => text.replace(" ", "")) }

// An entry may have left-to-right marks, which print nothing.
fn unmarked(texts: [Text]) -> List<Text> { texts.map(text => text.replace("\u{200e}", "")) }

fn expect_legible(poster: Poster) {
  labels = poster.art.labels
  for at, label in labels {
    expect label.style.size >= 20 and poster.page.holds(label.box)
    expect labels[..at].first_where(other => other.box.overlaps(label.box))?.text() == none
  }
}

fn expect_sightings_in_their_rooms(house: Household, poster: Poster) {
  expect poster.texts(:hoop, poster.page).size == house.log.size
  listed = house.log.map(
    seen => "{seen.clock()},{house.witnesses[seen.witness]},{house.rooms[seen.room].name}"
  )
  expect unmarked(unspaced(poster.texts(:entry, poster.page))) == unmarked(unspaced(listed))
  expect unspaced(poster.texts(:act, poster.page)).sorted() == unspaced(house.witnesses).sorted()
  for at, room in house.rooms {
    var numbers = List<Text>()
    for entry, sighting in house.log {
      if sighting.room == at { numbers.push("{entry + 1}") }
    }

    expect poster.texts(:hoop, poster.rooms[at]) == numbers
    expect poster.texts(:room, poster.rooms[at]).join("").replace(" ", "")
      == room.name.replace(" ", "")
  }
}

test "any poster is legible and has its sightings in place" (
  seed: u32,
  rooms: RoomCount,
  entries: EntryCount,
) {
  house = random_house(seed, rooms, entries)
  poster = poster_of(house)
  expect_legible(poster)
  expect_sightings_in_their_rooms(house, poster)
  expect poster.texts(:patter, poster.page).has("THE EXTRA ROOM") == explain(house).has_star()
  expect poster.texts(:patter, poster.page).has("THE STAR IS ABSENT") != explain(house).has_star()
}

test "a crowded poster is legible and has its sightings in place" {
  (rooms, entries) = each((120, 150), (2, 400))
  house = random_house(1, rooms, entries)
  poster = poster_of(house)
  expect_legible(poster)
  expect_sightings_in_their_rooms(house, poster)
}

test "a poster with awkward names is legible and has its sightings in place" {
  name =
    each("W".repeat(200), "the very long room ".repeat(12) + "x", "台所".repeat(30), "<&\"'>", "i")
  house = house_of("house: {name}\ndoor: {name}, B\n9:00:00, {name}, B\n9:00:01, {name}, {name}")
  poster = poster_of(house)
  expect_legible(poster)
  expect_sightings_in_their_rooms(house, poster)
}

test "the best boast is on the banner" {
  poster =
    poster_of(house_of("door: Landing, Nursery\n3:12:05, Maud, Landing\n3:12:16, Tom, Nursery"))
  expect poster.texts(:boast, poster.page).has("Landing to Nursery in Eleven Seconds!")
}

test "the house presents the show, by name if it has one" {
  (line, host) = each(("house: Dunroamin", "Dunroamin"), ("", "This Very House"))
  poster = poster_of(house_of("door: A, B\n9:00, W, A\n{line}"))
  expect poster.texts(:patter, poster.page).has("{host} presents")
}

test "any names that the account accepts make a legible poster" (room: Text, witness: Text) {
  house = account.parse(
    "door: {room}, B\n9:00:00, {witness}, B\n9:00:00, {witness}, {room}"
  ) catch _ {
    return
  }

  poster = poster_of(house)
  expect_legible(poster)
  expect_sightings_in_their_rooms(house, poster)
}

test "a tower, with one room to each floor, still has a place for the star" {
  floors = List.filled_by(30, floor => "floor {floor - 3}: R{floor}\n").join("")
  house = house_of(floors + "9:00, W, R0\n9:00, W, R29")
  poster = poster_of(house)
  expect_legible(poster)
  expect poster.rooms[30].center().x == poster.page.center().x
}

// Each label of this role, joined to the label that's set after it.
fn Poster.with_small_print(self, role: Role) -> List<Text> {
  var pairs = List<Text>()
  for at, label in @art.labels {
    if label.role == role { pairs.push("{label.text()} {@art.labels[at + 1].text()}") }
  }

  pairs
}

test "every boast is printed once, with its own fine print" (
  seed: u32,
  rooms: RoomCount,
  entries: EntryCount,
) {
  house = random_house(seed, rooms, entries)
  expect poster_of(house).with_small_print(:boast)
    == boasts.choose(house, explain(house)).map(boast => "{boast.cry} {boast.fine_print}")
}

// A house with just one known door. The smell needs all four doors of the extra room, and then two
// passages.
const warren = """
  floor 1: A, B, C, D
  floor 0: E, F, G, H
  door: G, H
  9:00:00, W, A
  9:00:01, W, B
  9:00:02, W, C
  9:00:03, W, D
  9:00:04, W, E
  9:00:05, W, G
  9:00:25, W, H
  9:00:45, W, E
  """

test "the bill has each entry's own route, and every invention" {
  poster = poster_of(house_of(warren))
  expect poster.with_small_print(:entry) == [
    "09:00:00, W, A Enter the smell.",
    "09:00:01, W, B 1 second later, via the extra room.",
    "09:00:02, W, C 1 second later, via the extra room.",
    "09:00:03, W, D 1 second later, via the extra room.",
    "09:00:04, W, E 1 second later, via Passage A.",
    "09:00:05, W, G 1 second later, via Passage B.",
    "09:00:25, W, H 20 seconds later, by the door.",
    "09:00:45, W, E 20 seconds later, via G, Passage B.",
  ]

  expect poster.with_small_print(:discovery) == [
    "A door from A to the extra room Without it, No. 2 could not follow No. 1 in time.",
    "A door from B to the extra room Without it, No. 2 could not follow No. 1 in time.",
    "A door from C to the extra room Without it, No. 3 could not follow No. 2 in time.",
    "A door from D to the extra room Without it, No. 4 could not follow No. 3 in time.",
    "Passage A, from D to E Without it, No. 5 could not follow No. 4 in time.",
    "Passage B, from E to G Without it, No. 6 could not follow No. 5 in time.",
  ]
}

test "each passage's letter hangs in the two rooms that the bill names" {
  poster = poster_of(house_of(warren))
  expect poster.rooms.map(box => poster.texts(:passage, box).join(""))
    == ["", "", "", "A", "AB", "", "B", "", ""]
}

test "the smoke is on the finished poster, and the spotlight is if the star is" {
  log = each("9:00:00, W, A\n9:00:01, W, B", "9:00:00, W, A\n9:00:20, W, B")
  house = house_of("door: A, B\n" + log)
  theory = explain(house)
  layout = interiors.arrange(house, theory)
  svg = compose(house, theory).svg()
  for hoop in layout.hoop_centers() { expect svg.contains(" {hoop.x}.0 {hoop.y}.0\"") }
  expect svg.contains("url(#beam)") == theory.has_star()
}

test "a spreading smell's poster is legible, and says that it spreads" (
  seed: u32,
  rooms: RoomCount,
  entries: EntryCount,
) {
  house = random_house(seed, rooms, entries)
  poster = poster_of(house, :spreading)
  expect_legible(poster)
  expect_sightings_in_their_rooms(house, poster)
  expect poster.texts(:patter, poster.page).count(text => text.contains("Spreads")) == 1
}

test "only a spreading smell leaves a haze, in the rooms that it's seen in or passes through" {
  house = house_of("door: A, B\ndoor: B, C\ndoor: C, D\n9:00:00, W, A\n9:05:00, W, C")
  expect poster_of(house, :spreading).svg().count("id=\"haze-") == 3
  wisp = poster_of(house).svg()
  expect not wisp.contains("haze") and not wisp.contains("Spreads")
}
