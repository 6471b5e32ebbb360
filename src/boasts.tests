import ./reasoning { explain }
import ./samples { EntryCount, RoomCount, house_of, longest_gap, random_house }

fn boasts_of(text: Str, smell: Smell = :wisp) -> List<Text> {
  house = house_of(
    "door: Landing, Hall\ndoor: Hall, Nursery\nfloor 0: Landing, Hall, Nursery, Shed\n" + text
  )
  choose(house, explain(house, smell)).map(boast => "{boast.cry} {boast.fine_print}")
}

test "a mystery tops the bill, even over a quicker hop" {
  expect boasts_of(
    "3:12:05, Maud, Landing\n3:12:35, Tom, Nursery\n3:12:56, Tom, Hall\n3:13:00, Tom, Hall"
  )
    == [
      "Landing to Nursery in Thirty Seconds! Nos. 1 and 2. The known doors need 40 seconds.",
      "Nursery to Hall in Twenty-One Seconds! Nos. 2 and 3. The known doors need 20 seconds.",
      "Four Sightings by Two Witnesses! In 3 rooms, by the nose alone.",
      "Hall Played Two Times! No room has had it oftener.",
    ]
}

test "the quickest mystery leads, a tie comes after the others, and no two rooms race twice" {
  log = """
    3:00:00, W, Hall
    3:00:00, W, Shed
    3:00:09, W, Landing
    3:00:14, W, Nursery
    3:00:20, W, Landing
    3:00:40, W, Hall
    """

  expect boasts_of(log).map(boast => "{boast.cut('!').0}") == [
    "Landing to Nursery in Five Seconds",
    "Shed to Landing in Nine Seconds",
    "Hall and Shed at Once",
    "Six Sightings by One Witness",
  ]
}

test "a tie and a single sighting have their boasts, and an empty log has none" {
  expect boasts_of("3:12:00, Maud, Hall\n3:12:00, Tom, Shed")[0]
    == "Hall and Shed at Once! Nos. 1 and 2. No known doors lead there at all."
  expect boasts_of("3:12, Maud, Hall")
    == ["One Sighting by One Witness! In 1 room, by the nose alone."]
  expect boasts_of("") == []
}

test "each race is between the entries that it cites" (
  seed: u32,
  rooms: RoomCount,
  entries: EntryCount,
) {
  house = random_house(seed, rooms, entries)
  for boast in choose(house, explain(house)) {
    ["Nos.", cited, ..] = boast.fine_print.words().list() else continue
    number = cited.to_int() else panic("an entry's number")
    (first, second) = (house.log[number - 1], house.log[number])
    (from, to) = (house.rooms[first.room].name, house.rooms[second.room].name)
    gap = longest_gap(first, second)
    expect boast.cry
      == if not (first.has_seconds and second.has_seconds) {
        "{from} to {to} Within {words.duration(gap)}!"
      } else if gap == 0 {
        "{from} and {to} at Once!"
      } else {
        "{from} to {to} in {words.duration(gap)}!"
      }
  }
}

test "every witness is billed with a true count and debut" {
  house = house_of("door: A, B\n5:00, Maud, A\n9:00, Tom, A\n7:00:00, Tom, B")
  expect supporting_acts(house) == [
    Act { witness: 1, credit: "Two Sightings. Debut: B at 07:00:00" },
    Act { witness: 0, credit: "One Sighting. Debut: A at 05:00" },
  ]
}

test "a hop with a time to the minute is boasted of, and ranked, by its longest time" {
  expect boasts_of("3:12, W, Landing\n3:12, W, Hall\n3:12:05, W, Nursery\n3:13:00, W, Landing")[..3]
    == [
      "Hall to Nursery Within Fifty-Four Seconds! Nos. 2 and 3. The known doors need 20 seconds.",
      "Nursery to Landing in Fifty-Five Seconds! Nos. 3 and 4. The known doors need 40 seconds.",
      "Landing to Hall Within Fifty-Nine Seconds! Nos. 1 and 2. The known doors need 20 seconds.",
    ]
}

test "a spreading smell boasts of its own hops, even past an hour" {
  log =
    "3:00:00, W, Hall\n3:00:20, W, Landing\n4:00:00, W, Hall\n4:00:05, W, Nursery\n4:00:09, W, Shed"
  expect boasts_of(log, :spreading)[..3] == [
    "Hall to Shed in Sixty Minutes and Nine Seconds! Nos. 1 and 5. No known doors lead there at all.",
    "Hall to Landing in Twenty Seconds! Nos. 1 and 2. The known doors need 20 seconds.",
    "Hall to Nursery in Sixty Minutes and Five Seconds! Nos. 1 and 4. The known doors need 20 seconds.",
  ]
}
