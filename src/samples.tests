// Households for other modules' tests.
import random
import ./account
import ./household { Household }

// A house with doors at random, which needn't join up, and a log with ties and long silences.
pub fn random_house(seed: u32, room_count: Int, entry_count: Int) -> Household {
  var rng = random.new(seed), text = ""
  for room in 0..room_count { text.add("floor {rng.below(4)}: Room {room}\n") }
  for _ in 0..rng.below(2 * room_count) {
    (a, b) = (rng.below(room_count), rng.below(room_count))
    if a != b {
      text.add("door: Room {a}, Room {b}, {rng.between(1, 30)}s\n")
    }
  }

  var at = 0
  for _ in 0..entry_count {
    at += if rng.chance(0.1) { rng.between(3599, 3602) } else { max(rng.between(-5, 60), 0) }
    clock = "{at / 3600 % 24}:{(at / 60 % 60).zero_pad(2)}:{(at % 60).zero_pad(2)}"
    text.add("{clock}, Witness {rng.below(5)}, Room {rng.below(room_count)}\n")
  }

  house_of(text)
}

pub fn house_of(text: Str) -> Household {
  account.parse(text) catch mistake { panic("{mistake.message()}") }
}

pub type RoomCount = Int where 1 <= it <= 12
pub type EntryCount = Int where 0 <= it <= 25
