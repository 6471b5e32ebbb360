// Households, and their stories, for other modules' tests.
import random
import ./account
import ./household { Household, Sighting }
import ./performances { Smell }
import ./reasoning { explain }
import ./story

// A house with doors at random, which needn't join up, and a log with ties, long silences and times
// to the minute.
pub fn random_house(seed: u32, room_count: Int, entry_count: Int) -> Household {
  var rng = random.new(seed), text = ""
  for room in 0..room_count { text.add("floor {rng.below(4)}: Room {room}\n") }
  for _ in 0..rng.below(2 * room_count) {
    (a, b) = (rng.below(room_count), rng.below(room_count))
    if a != b {
      text.add("door: Room {a}, Room {b}, {rng.between(1, 30)}s\n")
    }
  }

  var at = 0
  for _ in 0..entry_count {
    at += if rng.chance(0.1) { rng.between(3599, 3602) } else { max(rng.between(-5, 60), 0) }
    seconds = if rng.chance(0.2) { "" } else { ":{(at % 60).zero_pad(2)}" }
    clock = "{at / 3600 % 24}:{(at / 60 % 60).zero_pad(2)}{seconds}"
    text.add("{clock}, Witness {rng.below(5)}, Room {rng.below(room_count)}\n")
  }

  house_of(text)
}

// A plain model, which tries every second that each sighting may have been at.
pub fn shortest_and_longest_gap(first: Sighting, second: Sighting) -> (Int, Int) {
  var shortest = Int.max_value(), longest = 0
  for a in first.at..first.at + if first.has_seconds { 1 } else { 60 } {
    for b in second.at..second.at + if second.has_seconds { 1 } else { 60 } {
      shortest = min(shortest, (b - a).abs())
      longest = max(longest, (b - a).abs())
    }
  }

  (shortest, longest)
}

pub fn longest_gap(first: Sighting, second: Sighting) -> Int {
  shortest_and_longest_gap(first, second).1
}

pub fn house_of(text: Str) -> Household {
  account.parse(text) catch mistake { panic("{mistake.message()}") }
}

pub type RoomCount = Int where 1 <= it <= 12
pub type EntryCount = Int where 0 <= it <= 25

// A few rooms, with doors that may take over an hour, and a log of rounds about an hour apart.
pub fn hourly_house(seed: Int) -> Household {
  var rng = random.new(seed), text = "floor 0: 0, 1, 2, 3\n", at = 0
  for _ in 0..rng.below(7) {
    (a, b) = (rng.below(4), rng.below(4))
    seconds = if rng.chance(0.2) { rng.between(3500, 3750) } else { rng.between(1, 90) }
    if a != b { text.add("door: {a}, {b}, {seconds}s\n") }
  }

  for _ in 0..rng.between(2, 8) {
    at += if rng.chance(0.5) { rng.between(3530, 3670) } else { rng.below(60) }
    seconds = if rng.chance(0.5) { "" } else { ":{(at % 60).zero_pad(2)}" }
    text.add("{at / 3600}:{(at / 60 % 60).zero_pad(2)}{seconds}, W, {rng.below(4)}\n")
  }

  house_of(text)
}

// Six rooms in a row.
pub const corridor = "door: A, B\ndoor: B, C\ndoor: C, D\ndoor: D, E\ndoor: E, F\n"

pub fn story_of(text: Str, smell: Smell = :wisp) -> Text {
  house = house_of(text)
  story.tell(house, explain(house, smell))
}

// All of Unicode's mandatory line breaks.
pub table Ending | text: Str {
  lf             | "\n"
  cr_lf          | "\r\n"
  cr             | "\r"
  vertical_tab   | "\u{b}"
  form_feed      | "\u{c}"
  next_line      | "\u{85}"
  line           | "\u{2028}"
  paragraph      | "\u{2029}"
}
