// Makes up a household, and writes its account as a person would.
import random
import time
import ./household { Way }

// A smell needs two rooms to travel between. The upper limit stops a slip of the finger from asking
// for more rooms than memory holds. A house that's read from an account has no limit.
pub type RoomCount = Int where 2 <= it <= 1000

// The first room of each storey has the stairs.
table Storey | floor: Int | names: Str {
  cellar     | -1         | "Cellar,Laundry,Coal Hole,Wine Vault,Boiler Room"
  ground     | 0          | "Hall,Kitchen,Parlor,Pantry,Dining Room,Library,Conservatory,Music Room,Scullery"
  upper      | 1          | "Landing,Nursery,Bathroom,Bedroom,Study,Guest Room,Sewing Room"
  top        | 2          | "Attic,Box Room,Observatory,Studio"
}

// The order in which a growing house gains its rooms.
const growth: List<Storey> = [
  :ground,
  :ground,
  :upper,
  :upper,
  :ground,
  :top,
  :upper,
  :cellar,
  :upper,
  :cellar,
  :top,
  :ground,
]

const people: List<Text> = [
  "Aunt Maud", "Cook", "The Lodger", "Little Edwin", "Grandmother Pym", "Colonel Bunce", "Nanny",
  "Cousin Ottilie", "The Piano Tuner", "Uncle Fitch", "Miss Okafor", "Dr. Lal", "The Vicar",
]

const streets: List<Text> = [
  "Marmalade Terrace", "Crumpet Row", "Cinder Lane", "Quince Crescent", "Larkspur Villas",
  "Butterwick Square", "Gridiron Mews", "Old Bakehouse Walk",
]

// Every door is slower than every impossible hop.
const slowest_impossible_hop = 14

type Blueprint { names: List<Text> = [], doors: List<Way> = [], text: Text = "" }

// The known doors explain an innocent household's log, and can't explain any other's.
pub fn household(seed: Int, room_count: RoomCount?, is_innocent: Bool) -> Text {
  var rng = random.new(seed), house = Blueprint {}
  street = streets[rng.below(streets.size)]
  house.text.add("# Invented from seed {seed}.\nhouse: {rng.between(2, 99)} {street}\n")

  count = room_count else rng.between(8, 11)
  var stairs: Size? = none
  for storey in Storey.all {
    size = growth.count(each => each == storey) * (count / growth.size)
      + growth[..count % growth.size].count(each => each == storey)
    if size == 0 { continue }
    landing = house.names.size
    house.add_storey(edit rng, storey, size)
    if stairs is some(below) { house.add_door(below, landing, rng.between(30, 45)) }
    stairs = landing
  }

  house.text + write_log(edit rng, house, is_innocent)
}

fn Blueprint.add_storey(edit self, edit rng: random.Rng, storey: Storey, size: Size) {
  var pool = storey.names.split(',').list()
  rng.shuffle(edit pool[min(2, pool.size)..])
  first = @names.size
  for at in 0..size {
    name = pool[at % pool.size]
    @names.push(if at < pool.size { "{name}" } else { "{name} No. {at / pool.size + 1}" })
  }

  @text.add("floor {storey.floor}: {@names[first..].join(", ")}\n")

  // The rooms run off to the left and the right of the stairs, by turns.
  for at in 1..size {
    @add_door(first + max(at - 2, 0), first + at, rng.between(15, 25))
  }
}

fn Blueprint.add_door(edit self, a: Size, b: Size, seconds: Int) {
  @doors.push(Way { a, b, seconds: u32(seconds) })
  @text.add("door: {@names[a]}, {@names[b]}, {seconds}s\n")
}

fn write_log(edit rng: random.Rng, house: Blueprint, is_innocent: Bool) -> Text {
  rooms = house.names.size
  witnesses = rng.sample(people, min(rooms / 3 + 2, people.size))
  var day = rng.between(-27_000, -15_000), text = ""  // from 1896 to 1928
  for night in 0..2 {
    day += rng.between(2, 9)
    var at = day * 86_400 + rng.between(3600, 4 * 3600), room = rng.below(rooms)
    for entry in 0..(rooms / 2 + 2 - night) {
      if entry > 0 {
        is_impossible = not is_innocent and (entry == 2 - night or rng.chance(0.2))
        (next, seconds) = next_hop(edit rng, house, room, is_impossible)
        room = next
        at += seconds
      }

      moment = Moment.from_seconds(at)
      witness = witnesses[rng.below(witnesses.size)]
      text.add(
        "{time.date(moment)} {time.format(moment)[11..19]}, {witness}, {house.names[room]}\n"
      )
    }
  }

  text
}

// Returns the next room, and the seconds that the smell takes to get there.
fn next_hop(
  edit rng: random.Rng,
  house: Blueprint,
  room: Size,
  is_impossible: Bool,
) -> (Size, Int) {
  if is_impossible {
    rooms = house.names.size
    return ((room + 1 + rng.below(rooms - 1)) % rooms, rng.between(3, slowest_impossible_hop))
  }

  var here = room, seconds = rng.between(2, 30)
  for _ in 0..rng.between(1, 2) {
    onward =
      house.doors.filter(way => (way.a == here or way.b == here) and way.other_end(here) != room)
    door = rng.choice(onward) else break
    here = door.other_end(here)
    seconds += door.seconds
  }

  (here, seconds)
}
