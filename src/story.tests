import ./samples { story_of }

test "tells of doors, lingering, midnight and a second performance" {
  expect story_of("""
    door: A, B
    door: B, C
    23:59:00, Maud, A
    23:59:01, Tom, A
    23:59:30, Tom, B
    00:00:00, Tom, C
    00:01:00, Maud, A
    06:00:00, Maud, C
    """)
    == """
      Day 1
        No. 1. 23:59:00, Maud, A. Enter the smell.
        No. 2. 23:59:01, Tom, A. 1 second later, lingering.
        No. 3. 23:59:30, Tom, B. 29 seconds later, by the door.
      Day 2
        No. 4. 00:00:00, Tom, C. 30 seconds later, by the door.
        No. 5. 00:01:00, Maud, A. 60 seconds later, via B.
      Day 2
        No. 6. 06:00:00, Maud, C. Enter the smell.
      The known doors explain everything.

      """
}

test "tells of the extra room and a passage" {
  log = ["A", "B", "C", "D", "E"].map(room => "9:00:00, W, {room}\n").join("")
  story = story_of("floor 0: A, B, C, D, E\n" + log)
  expect story.contains("No. 2. 09:00:00, W, B. At the same time, via the extra room.\n")
  expect story.contains("No. 5. 09:00:00, W, E. At the same time, via Passage A.\n")
  expect story.contains("A door from A to the extra room. Without it, No. 2 could not follow No. 1")
  expect story.contains("Passage A, from D to E. Without it, No. 5 could not follow No. 4")
}

test "times to the minute leave the smell the longest time that they allow" {
  expect story_of("""
    door: Kitchen, Hall
    door: Hall, Attic, 54s
    03:12:05, Cook, Attic
    3:12, Maud, Kitchen
    3:12, Tom, Hall
    03:13:05, Cook, Attic
    03:14, Tom, Kitchen
    """)
    == """
      Day 1
        No. 1. 03:12, Maud, Kitchen. Enter the smell.
        No. 2. 03:12, Tom, Hall. Within 59 seconds, by the door.
        No. 3. 03:12:05, Cook, Attic. Within 54 seconds, by the door.
        No. 4. 03:13:05, Cook, Attic. 60 seconds later, lingering.
        No. 5. 03:14, Tom, Kitchen. Within 114 seconds, via Hall.
      The known doors explain everything.

      """
}

test "times to the minute can still be too quick for the doors" {
  expect story_of("door: Kitchen, Attic, 120s\n03:12, Maud, Kitchen\n03:13, Tom, Attic\n") == """
    Day 1
      No. 1. 03:12, Maud, Kitchen. Enter the smell.
      No. 2. 03:13, Tom, Attic. Within 119 seconds, via the extra room.
    There must be an extra room.
      A door from Kitchen to the extra room. Without it, No. 2 could not follow No. 1 in time.
      A door from Attic to the extra room. Without it, No. 2 could not follow No. 1 in time.

    """
}

test "the smell has faded if times to the minute may be over an hour apart" {
  log = "03:00, Maud, Kitchen\n04:00, Tom, Shed\n04:59, Tom, Shed\n"
  expect story_of("floor 0: Kitchen, Shed\n" + log) == """
    Day 1
      No. 1. 03:00, Maud, Kitchen. Enter the smell.
    Day 1
      No. 2. 04:00, Tom, Shed. Enter the smell.
      No. 3. 04:59, Tom, Shed. Within 3,599 seconds, lingering.
    The known doors explain everything.

    """
}

type SecondOfMinute = Int where 0 <= it <= 59

// A clock as it's written, and every second of the day that it may mean.
fn written(minutes: Int, second: SecondOfMinute?) -> (Text, List<Int>) {
  clock = "{(minutes / 60).zero_pad(2)}:{(minutes % 60).zero_pad(2)}"
  exact = second else return (clock, List.filled_by(60, each => 60 * minutes + each))
  ("{clock}:{exact.zero_pad(2)}", [60 * minutes + exact])
}

test "a story says just what two clocks allow" (first: SecondOfMinute?, second: SecondOfMinute?) {
  clocks = [written(190, first), written(190 + each(0, 1, 2, 59, 60, 61), second)]
  [(early, earlies), (late, lates)] = clocks.sorted_by(clock => clock.1[0]) else panic("two clocks")
  longest = earlies.flat_map(a => lates.map(b => (b - a).abs())).max() else panic("a pair")
  door = max(1, longest + each(0, 1))
  story = story_of("door: A, B, {door}s\n{early}, W, A\n{late}, W, B")

  when = if first is none or second is none {
    "Within {in_seconds(longest)}"
  } else if longest == 0 {
    "At the same time"
  } else {
    "{in_seconds(longest)} later"
  }

  how = if door <= longest { "by the door" } else { "via the extra room" }
  arrival = if longest > 3600 { "Enter the smell" } else { "{when}, {how}" }
  expect story.lines().filter(line => line.starts_with("  No."))
    == ["  No. 1. {early}, W, A. Enter the smell.", "  No. 2. {late}, W, B. {arrival}."]
  expect story.contains("There must be an extra room.") == (longest <= 3600 and longest < door)
}

const terrace = """
  door: Hall, Kitchen
  door: Hall, Parlor
  door: Hall, Landing, 30s
  door: Landing, Bedroom
  door: Bedroom, Nursery
  door: Landing, Attic, 45s

  """

test "a spreading smell lingers, or comes from the nearest sighting that's in time" {
  log = """
    07:00:00, Cook, Kitchen
    07:00:45, Maud, Parlor
    07:00:50, Tom, Landing
    07:01:30, Nanny, Nursery
    07:01:32, Cook, Kitchen
    07:02:00, Tom, Hall
    """

  expect story_of(terrace + log, :spreading) == """
    Day 1
      No. 1. 07:00:00, Cook, Kitchen. Enter the smell.
      No. 2. 07:00:45, Maud, Parlor. From No. 1, 45 seconds later, via Hall.
      No. 3. 07:00:50, Tom, Landing. From No. 1, 50 seconds later, via Hall.
      No. 4. 07:01:30, Nanny, Nursery. From No. 3, 40 seconds later, via Bedroom.
      No. 5. 07:01:32, Cook, Kitchen. From No. 1, 92 seconds later, lingering.
      No. 6. 07:02:00, Tom, Hall. From No. 1, 120 seconds later, by the door.
    The known doors explain everything.

    """
}

test "it's in two rooms at once, and past midnight" {
  log = """
    23:59:00, Cook, Kitchen
    00:00:10, Tom, Landing
    00:00:10, Maud, Bedroom
    00:00:30, Nanny, Nursery
    """

  expect story_of(terrace + log, :spreading) == """
    Day 1
      No. 1. 23:59:00, Cook, Kitchen. Enter the smell.
    Day 2
      No. 2. 00:00:10, Tom, Landing. From No. 1, 70 seconds later, via Hall.
      No. 3. 00:00:10, Maud, Bedroom. From No. 1, 70 seconds later, via Hall, Landing.
      No. 4. 00:00:30, Nanny, Nursery. From No. 3, 20 seconds later, by the door.
    The known doors explain everything.

    """
}

test "a mystery comes from the nearest sighting that the inventions put in time" {
  log = """
    07:00:00, Cook, Kitchen
    07:00:05, Tom, Attic
    07:00:49, Maud, Landing
    07:01:09, Nanny, Bedroom
    """

  expect story_of(terrace + log, :spreading) == """
    Day 1
      No. 1. 07:00:00, Cook, Kitchen. Enter the smell.
      No. 2. 07:00:05, Tom, Attic. From No. 1, 5 seconds later, via the extra room.
      No. 3. 07:00:49, Maud, Landing. From No. 1, 49 seconds later, via the extra room, Attic.
      No. 4. 07:01:09, Nanny, Bedroom. From No. 3, 20 seconds later, by the door.
    There must be an extra room.
      A door from Kitchen to the extra room. Without it, the smell could not reach No. 2 in time.
      A door from Attic to the extra room. Without it, the smell could not reach No. 2 in time.

    """
}

test "a room's later sighting is the source if only its time to the minute allows it" {
  text = """
    door: Kitchen, Attic, 54s
    door: Kitchen, Hall
    03:12:00, Maud, Kitchen
    03:12, Tom, Kitchen
    03:12:05, Cook, Attic
    03:13, Maud, Hall
    """

  expect story_of(text, :spreading) == """
    Day 1
      No. 1. 03:12:00, Maud, Kitchen. Enter the smell.
      No. 2. 03:12, Tom, Kitchen. From No. 1, within 59 seconds, lingering.
      No. 3. 03:12:05, Cook, Attic. From No. 2, within 54 seconds, by the door.
      No. 4. 03:13, Maud, Hall. From No. 1, within 119 seconds, by the door.
    The known doors explain everything.

    """
}

test "it lingers past an hour, but not into the next performance" {
  text = """
    door: Kitchen, Attic, 45s
    03:00:00, Maud, Kitchen
    04:00:00, Maud, Kitchen
    04:00:05, Tom, Attic
    05:00:06, Maud, Kitchen
    05:00:06, Tom, Attic
    """

  expect story_of(text, :spreading) == """
    Day 1
      No. 1. 03:00:00, Maud, Kitchen. Enter the smell.
      No. 2. 04:00:00, Maud, Kitchen. From No. 1, 3,600 seconds later, lingering.
      No. 3. 04:00:05, Tom, Attic. From No. 1, 3,605 seconds later, by the door.
    Day 1
      No. 4. 05:00:06, Maud, Kitchen. Enter the smell.
      No. 5. 05:00:06, Tom, Attic. From No. 4, at the same time, via the extra room.
    There must be an extra room.
      A door from Kitchen to the extra room. Without it, the smell could not reach No. 5 in time.
      A door from Attic to the extra room. Without it, the smell could not reach No. 5 in time.

    """
}

test "a wisp's reason needn't name the first entry that needs the invention" {
  expect story_of("""
    door: Hall, Kitchen
    door: Kitchen, Landing
    door: Hall, Attic
    03:00:00, Maud, Attic
    03:00:25, Tom, Kitchen
    03:00:50, Cook, Hall
    03:01:15, Maud, Landing
    """)
    == """
      Day 1
        No. 1. 03:00:00, Maud, Attic. Enter the smell.
        No. 2. 03:00:25, Tom, Kitchen. 25 seconds later, via Hall, the extra room.
        No. 3. 03:00:50, Cook, Hall. 25 seconds later, by the door.
        No. 4. 03:01:15, Maud, Landing. 25 seconds later, via the extra room, Kitchen.
      There must be an extra room.
        A door from Kitchen to the extra room. Without it, No. 4 could not follow No. 3 in time.
        A door from Hall to the extra room. Without it, No. 4 could not follow No. 3 in time.

      """
}

test "a wisp doesn't linger in a room that it has left" {
  text = """
    door: Kitchen, Hall
    07:00:00, Cook, Kitchen
    07:05:00, Tom, Hall
    07:05:05, Cook, Kitchen
    """

  expect story_of(text) == """
    Day 1
      No. 1. 07:00:00, Cook, Kitchen. Enter the smell.
      No. 2. 07:05:00, Tom, Hall. 300 seconds later, by the door.
      No. 3. 07:05:05, Cook, Kitchen. 5 seconds later, via the extra room.
    There must be an extra room.
      A door from Hall to the extra room. Without it, No. 3 could not follow No. 2 in time.
      A door from Kitchen to the extra room. Without it, No. 3 could not follow No. 2 in time.

    """
}

test "a spreading smell goes on through a silence that only may have been over an hour" {
  text = """
    door: Kitchen, Attic, 45s
    door: Kitchen, Cellar, 45s
    03:00:50, Cook, Kitchen
    04:00:10, Maud, Attic
    04:00, Tom, Cellar
    """

  expect story_of(text, :spreading) == """
    Day 1
      No. 1. 03:00:50, Cook, Kitchen. Enter the smell.
      No. 2. 04:00, Tom, Cellar. From No. 1, within 3,609 seconds, by the door.
      No. 3. 04:00:10, Maud, Attic. From No. 1, 3,560 seconds later, by the door.
    The known doors explain everything.

    """
}

test "but not if the doors can't bring it, or if the silence was surely over an hour" {
  log = "03:00, Maud, Kitchen\n04:00, Tom, Shed\n05:01, Tom, Shed\n06:01:59, Tom, Shed\n"
  expect story_of("floor 0: Kitchen, Shed\n" + log, :spreading) == """
    Day 1
      No. 1. 03:00, Maud, Kitchen. Enter the smell.
    Day 1
      No. 2. 04:00, Tom, Shed. Enter the smell.
    Day 1
      No. 3. 05:01, Tom, Shed. Enter the smell.
      No. 4. 06:01:59, Tom, Shed. From No. 3, within 3,659 seconds, lingering.
    The known doors explain everything.

    """
}

test "the doors may bring it through that silence from any sighting of the performance" {
  text = """
    floor 0: Kitchen, Hall, Shed
    door: Kitchen, Hall
    03:00:00, Cook, Kitchen
    03:00:30, Tom, Shed
    04:00, Maud, Hall
    """

  expect story_of(text, :spreading) == """
    Day 1
      No. 1. 03:00:00, Cook, Kitchen. Enter the smell.
      No. 2. 03:00:30, Tom, Shed. From No. 1, 30 seconds later, via the extra room.
      No. 3. 04:00, Maud, Hall. From No. 1, within 3,659 seconds, by the door.
    There must be an extra room.
      A door from Kitchen to the extra room. Without it, the smell could not reach No. 2 in time.
      A door from Shed to the extra room. Without it, the smell could not reach No. 2 in time.

    """
}
