// Guesses what a room is from its name.
import unicode
import ./household { Household }

// A room is of the first kind that has a word which begins a word of its name.
pub table Kind | words: Str                             | floor: Int? {
  cellar       | "cellar basement vault"                | -1
  boiler       | "boiler coal furnace"                  | -1
  attic        | "attic loft garret box"                | 2
  nursery      | "nursery play"                         | 1
  bathroom     | "bath wash toilet lavatory loo"        | 1
  bedroom      | "bed guest spare"                      | 1
  landing      | "landing upstairs"                     | 1
  kitchen      | "kitchen"                              | 0
  pantry       | "pantry larder scullery store"         | 0
  dining       | "dining breakfast"                     | 0
  garden       | "conservatory greenhouse garden porch" | 0
  hall         | "hall foyer entr lobby"                | 0
  parlor       | "parlo lounge living sitting drawing"  | 0
  laundry      | "laundry utility sewing"               | none
  study        | "study library office"                 | none
  music        | "music ball"                           | none
  lookout      | "observatory tower studio"             | none
  other        | ""                                     | none
}

pub fn kind_of(name: Str) -> Kind {
  lower = name.lower_ascii()
  Kind.all.first_where(kind => {
    kind.words.words().any(stem => lower.words().any(word => word.starts_with(stem)))
  }) else :other
}

// The floor nearest to the guess that agrees with any "downstairs" or "upstairs" in the name.
fn as_named(name: Str, guess: Int) -> Int {
  lower = name.lower_ascii()
  words = unicode.split_where(lower, c => not unicode.is_letter(c))
  match (words.has("downstairs"), words.has("upstairs")) {
    (true, false) => min(guess, 0)
    (false, true) => max(guess, 1)
    else => guess
  }
}

// An account gives every room's floor or none. They're guessed from names, and a room that's still
// in doubt joins the nearest one that isn't.
pub fn floors_of(house: Household) -> List<Int> {
  var floors: List<Int?> = house.rooms.map(room => {
    room.floor.map(floor => Int(floor))
      else kind_of(room.name).floor.map(floor => as_named(room.name, floor))
  })

  loop {
    before = copy floors
    for door in house.doors {
      for (room, neighbor) in [(door.a, door.b), (door.b, door.a)] {
        if floors[room] is none and before[neighbor] is some(floor) {
          floors[room] = as_named(house.room_name(room), floor)
        }
      }
    }

    if floors == before {
      return List.filled_by(
        floors.size,
        room => floors[room] else as_named(house.room_name(room), 0),
      )
    }
  }
}
