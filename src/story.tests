import ./samples { story_of }

test "tells of doors, lingering, midnight and a second performance" {
  expect story_of("""
    door: A, B
    door: B, C
    23:59:00, Maud, A
    23:59:01, Tom, A
    23:59:30, Tom, B
    00:00:00, Tom, C
    00:01:00, Maud, A
    06:00:00, Maud, C
    """)
    == """
      Day 1
        No. 1. 23:59:00, Maud, A. Enter the smell.
        No. 2. 23:59:01, Tom, A. 1 second later, lingering.
        No. 3. 23:59:30, Tom, B. 29 seconds later, by the door.
      Day 2
        No. 4. 00:00:00, Tom, C. 30 seconds later, by the door.
        No. 5. 00:01:00, Maud, A. 60 seconds later, via B.
      Day 2
        No. 6. 06:00:00, Maud, C. Enter the smell.
      The known doors explain everything.

      """
}

test "tells of the extra room and a passage" {
  log = ["A", "B", "C", "D", "E"].map(room => "9:00:00, W, {room}\n").join("")
  story = story_of("floor 0: A, B, C, D, E\n" + log)
  expect story.contains("No. 2. 09:00:00, W, B. At the same time, via the extra room.\n")
  expect story.contains("No. 5. 09:00:00, W, E. At the same time, via Passage A.\n")
  expect story.contains("A door from A to the extra room. Without it, No. 2 could not follow No. 1")
  expect story.contains("Passage A, from D to E. Without it, No. 5 could not follow No. 4")
}

test "tells of each invention, and the hop that needs it" {
  expect story_of("""
    door: Hall, Kitchen
    door: Kitchen, Parlor
    door: Parlor, Study
    door: Study, Attic
    03:00:00, Maud, Hall
    03:00:01, Cook, Kitchen
    03:00:02, Tom, Parlor
    03:00:03, Nanny, Study
    03:00:04, Edwin, Attic
    """)
    == """
      Day 1
        No. 1. 03:00:00, Maud, Hall. Enter the smell.
        No. 2. 03:00:01, Cook, Kitchen. 1 second later, via the extra room.
        No. 3. 03:00:02, Tom, Parlor. 1 second later, via the extra room.
        No. 4. 03:00:03, Nanny, Study. 1 second later, via the extra room.
        No. 5. 03:00:04, Edwin, Attic. 1 second later, via Passage A.
      There must be an extra room.
        A door from Hall to the extra room. Without it, No. 2 could not follow No. 1 in time.
        A door from Kitchen to the extra room. Without it, No. 2 could not follow No. 1 in time.
        A door from Parlor to the extra room. Without it, No. 3 could not follow No. 2 in time.
        A door from Study to the extra room. Without it, No. 4 could not follow No. 3 in time.
        Passage A, from Study to Attic. Without it, No. 5 could not follow No. 4 in time.

      """
}

test "a wisp's reason needn't name the first entry that needs the invention" {
  expect story_of("""
    door: Hall, Kitchen
    door: Kitchen, Landing
    door: Hall, Attic
    03:00:00, Maud, Attic
    03:00:25, Tom, Kitchen
    03:00:50, Cook, Hall
    03:01:15, Maud, Landing
    """)
    == """
      Day 1
        No. 1. 03:00:00, Maud, Attic. Enter the smell.
        No. 2. 03:00:25, Tom, Kitchen. 25 seconds later, via Hall, the extra room.
        No. 3. 03:00:50, Cook, Hall. 25 seconds later, by the door.
        No. 4. 03:01:15, Maud, Landing. 25 seconds later, via the extra room, Kitchen.
      There must be an extra room.
        A door from Kitchen to the extra room. Without it, No. 4 could not follow No. 3 in time.
        A door from Hall to the extra room. Without it, No. 4 could not follow No. 3 in time.

      """
}

test "tells a dated log in order of time, under its dates" {
  doors = "\u{feff}door: Hall, Attic, 45s\r\ndoor: Attic, Hall, 10\r\n"
  log = "1927-12-31 23:59:55, Maud, Hall\r\n00:00:05, Tom, Attic\r\n1927-12-30 09:00:00, Cook, Attic\r\n"
  expect story_of(doors + log) == """
    30 December 1927
      No. 1. 09:00:00, Cook, Attic. Enter the smell.
    31 December 1927
      No. 2. 23:59:55, Maud, Hall. Enter the smell.
    1 January 1928
      No. 3. 00:00:05, Tom, Attic. 10 seconds later, by the door.
    The known doors explain everything.

    """
}

test "times to the minute leave the smell the longest time that they allow" {
  expect story_of("""
    door: Kitchen, Hall
    door: Hall, Attic, 54s
    03:12:05, Cook, Attic
    3:12, Maud, Kitchen
    3:12, Tom, Hall
    03:13:05, Cook, Attic
    03:14, Tom, Kitchen
    """)
    == """
      Day 1
        No. 1. 03:12, Maud, Kitchen. Enter the smell.
        No. 2. 03:12, Tom, Hall. Within 59 seconds, by the door.
        No. 3. 03:12:05, Cook, Attic. Within 54 seconds, by the door.
        No. 4. 03:13:05, Cook, Attic. 60 seconds later, lingering.
        No. 5. 03:14, Tom, Kitchen. Within 114 seconds, via Hall.
      The known doors explain everything.

      """
}

test "times to the minute can still be too quick for the doors" {
  expect story_of("door: Kitchen, Attic, 120s\n03:12, Maud, Kitchen\n03:13, Tom, Attic\n") == """
    Day 1
      No. 1. 03:12, Maud, Kitchen. Enter the smell.
      No. 2. 03:13, Tom, Attic. Within 119 seconds, via the extra room.
    There must be an extra room.
      A door from Kitchen to the extra room. Without it, No. 2 could not follow No. 1 in time.
      A door from Attic to the extra room. Without it, No. 2 could not follow No. 1 in time.

    """
}

type SecondOfMinute = Int where 0 <= it <= 59

// A clock as it's written, and every second of the day that it may mean.
fn written(minutes: Int, second: SecondOfMinute?) -> (Text, List<Int>) {
  clock = "{(minutes / 60).zero_pad(2)}:{(minutes % 60).zero_pad(2)}"
  exact = second else return (clock, List.filled_by(60, each => 60 * minutes + each))
  ("{clock}:{exact.zero_pad(2)}", [60 * minutes + exact])
}

test "a story says just what two clocks allow" (first: SecondOfMinute?, second: SecondOfMinute?) {
  clocks = [written(190, first), written(190 + each(0, 1, 2, 59, 60, 61), second)]
  [(early, earlies), (late, lates)] = clocks.sorted_by(clock => clock.1[0]) else panic("two clocks")
  longest = earlies.flat_map(a => lates.map(b => (b - a).abs())).max() else panic("a pair")
  door = max(1, longest + each(0, 1))
  story = story_of("door: A, B, {door}s\n{early}, W, A\n{late}, W, B")

  when = if first is none or second is none {
    "Within {in_seconds(longest)}"
  } else if longest == 0 {
    "At the same time"
  } else {
    "{in_seconds(longest)} later"
  }

  how = if door <= longest { "by the door" } else { "via the extra room" }
  arrival = if longest > 3600 { "Enter the smell" } else { "{when}, {how}" }
  expect story.lines().filter(line => line.starts_with("  No."))
    == ["  No. 1. {early}, W, A. Enter the smell.", "  No. 2. {late}, W, B. {arrival}."]
  expect story.contains("There must be an extra room.") == (longest <= 3600 and longest < door)
}
