import ./samples { story_of }

// Where a sighting comes from

const terrace = """
  door: Hall, Kitchen
  door: Hall, Parlor
  door: Hall, Landing, 30s
  door: Landing, Bedroom
  door: Bedroom, Nursery
  door: Landing, Attic, 45s

  """

test "a spreading smell lingers, or comes from the nearest sighting that's in time" {
  log = """
    07:00:00, Cook, Kitchen
    07:00:45, Maud, Parlor
    07:00:50, Tom, Landing
    07:01:30, Nanny, Nursery
    07:01:32, Cook, Kitchen
    07:02:00, Tom, Hall
    """

  expect story_of(terrace + log, :spreading) == """
    Day 1
      No. 1. 07:00:00, Cook, Kitchen. Enter the smell.
      No. 2. 07:00:45, Maud, Parlor. From No. 1, 45 seconds later, via Hall.
      No. 3. 07:00:50, Tom, Landing. From No. 1, 50 seconds later, via Hall.
      No. 4. 07:01:30, Nanny, Nursery. From No. 3, 40 seconds later, via Bedroom.
      No. 5. 07:01:32, Cook, Kitchen. From No. 1, 92 seconds later, lingering.
      No. 6. 07:02:00, Tom, Hall. From No. 1, 120 seconds later, by the door.
    The known doors explain everything.

    """
}

test "a spreading smell can be in two rooms at once, and go on past midnight" {
  log = """
    23:59:00, Cook, Kitchen
    00:00:10, Tom, Landing
    00:00:10, Maud, Bedroom
    00:00:30, Nanny, Nursery
    """

  expect story_of(terrace + log, :spreading) == """
    Day 1
      No. 1. 23:59:00, Cook, Kitchen. Enter the smell.
    Day 2
      No. 2. 00:00:10, Tom, Landing. From No. 1, 70 seconds later, via Hall.
      No. 3. 00:00:10, Maud, Bedroom. From No. 1, 70 seconds later, via Hall, Landing.
      No. 4. 00:00:30, Nanny, Nursery. From No. 3, 20 seconds later, by the door.
    The known doors explain everything.

    """
}

test "a mystery comes from the nearest sighting that the inventions put in time" {
  log = """
    07:00:00, Cook, Kitchen
    07:00:05, Tom, Attic
    07:00:49, Maud, Landing
    07:01:09, Nanny, Bedroom
    """

  expect story_of(terrace + log, :spreading) == """
    Day 1
      No. 1. 07:00:00, Cook, Kitchen. Enter the smell.
      No. 2. 07:00:05, Tom, Attic. From No. 1, 5 seconds later, via the extra room.
      No. 3. 07:00:49, Maud, Landing. From No. 1, 49 seconds later, via the extra room, Attic.
      No. 4. 07:01:09, Nanny, Bedroom. From No. 3, 20 seconds later, by the door.
    There must be an extra room.
      A door from Kitchen to the extra room. Without it, the smell could not reach No. 2 in time.
      A door from Attic to the extra room. Without it, the smell could not reach No. 2 in time.

    """
}

test "a room's later sighting is the source if only its time to the minute allows it" {
  text = """
    door: Kitchen, Attic, 54s
    door: Kitchen, Hall
    03:12:00, Maud, Kitchen
    03:12, Tom, Kitchen
    03:12:05, Cook, Attic
    03:13, Maud, Hall
    """

  expect story_of(text, :spreading) == """
    Day 1
      No. 1. 03:12:00, Maud, Kitchen. Enter the smell.
      No. 2. 03:12, Tom, Kitchen. From No. 1, within 59 seconds, lingering.
      No. 3. 03:12:05, Cook, Attic. From No. 2, within 54 seconds, by the door.
      No. 4. 03:13, Maud, Hall. From No. 1, within 119 seconds, by the door.
    The known doors explain everything.

    """
}

test "a wisp doesn't linger in a room that it has left" {
  text = """
    door: Kitchen, Hall
    07:00:00, Cook, Kitchen
    07:05:00, Tom, Hall
    07:05:05, Cook, Kitchen
    """

  expect story_of(text) == """
    Day 1
      No. 1. 07:00:00, Cook, Kitchen. Enter the smell.
      No. 2. 07:05:00, Tom, Hall. 300 seconds later, by the door.
      No. 3. 07:05:05, Cook, Kitchen. 5 seconds later, via the extra room.
    There must be an extra room.
      A door from Hall to the extra room. Without it, No. 3 could not follow No. 2 in time.
      A door from Kitchen to the extra room. Without it, No. 3 could not follow No. 2 in time.

    """
}

// When the smell fades

test "the smell has faded if times to the minute may be over an hour apart" {
  log = "03:00, Maud, Kitchen\n04:00, Tom, Shed\n04:59, Tom, Shed\n"
  expect story_of("floor 0: Kitchen, Shed\n" + log) == """
    Day 1
      No. 1. 03:00, Maud, Kitchen. Enter the smell.
    Day 1
      No. 2. 04:00, Tom, Shed. Enter the smell.
      No. 3. 04:59, Tom, Shed. Within 3,599 seconds, lingering.
    The known doors explain everything.

    """
}

test "a spreading smell lingers past an hour, but not into the next performance" {
  text = """
    door: Kitchen, Attic, 45s
    03:00:00, Maud, Kitchen
    04:00:00, Maud, Kitchen
    04:00:05, Tom, Attic
    05:00:06, Maud, Kitchen
    05:00:06, Tom, Attic
    """

  expect story_of(text, :spreading) == """
    Day 1
      No. 1. 03:00:00, Maud, Kitchen. Enter the smell.
      No. 2. 04:00:00, Maud, Kitchen. From No. 1, 3,600 seconds later, lingering.
      No. 3. 04:00:05, Tom, Attic. From No. 1, 3,605 seconds later, by the door.
    Day 1
      No. 4. 05:00:06, Maud, Kitchen. Enter the smell.
      No. 5. 05:00:06, Tom, Attic. From No. 4, at the same time, via the extra room.
    There must be an extra room.
      A door from Kitchen to the extra room. Without it, the smell could not reach No. 5 in time.
      A door from Attic to the extra room. Without it, the smell could not reach No. 5 in time.

    """
}

test "a spreading smell goes on through a silence that only may have been over an hour" {
  text = """
    door: Kitchen, Attic, 45s
    door: Kitchen, Cellar, 45s
    03:00:50, Cook, Kitchen
    04:00:10, Maud, Attic
    04:00, Tom, Cellar
    """

  expect story_of(text, :spreading) == """
    Day 1
      No. 1. 03:00:50, Cook, Kitchen. Enter the smell.
      No. 2. 04:00, Tom, Cellar. From No. 1, within 3,609 seconds, by the door.
      No. 3. 04:00:10, Maud, Attic. From No. 1, 3,560 seconds later, by the door.
    The known doors explain everything.

    """
}

test "a spreading smell fades in a doubtful silence if it's out of reach, and in any long one" {
  log = "03:00, Maud, Kitchen\n04:00, Tom, Shed\n05:01, Tom, Shed\n06:01:59, Tom, Shed\n"
  expect story_of("floor 0: Kitchen, Shed\n" + log, :spreading) == """
    Day 1
      No. 1. 03:00, Maud, Kitchen. Enter the smell.
    Day 1
      No. 2. 04:00, Tom, Shed. Enter the smell.
    Day 1
      No. 3. 05:01, Tom, Shed. Enter the smell.
      No. 4. 06:01:59, Tom, Shed. From No. 3, within 3,659 seconds, lingering.
    The known doors explain everything.

    """
}

test "the doors may bring a smell through a doubtful silence from any sighting of its performance" {
  text = """
    floor 0: Kitchen, Hall, Shed
    door: Kitchen, Hall
    03:00:00, Cook, Kitchen
    03:00:30, Tom, Shed
    04:00, Maud, Hall
    """

  expect story_of(text, :spreading) == """
    Day 1
      No. 1. 03:00:00, Cook, Kitchen. Enter the smell.
      No. 2. 03:00:30, Tom, Shed. From No. 1, 30 seconds later, via the extra room.
      No. 3. 04:00, Maud, Hall. From No. 1, within 3,659 seconds, by the door.
    There must be an extra room.
      A door from Kitchen to the extra room. Without it, the smell could not reach No. 2 in time.
      A door from Shed to the extra room. Without it, the smell could not reach No. 2 in time.

    """
}
