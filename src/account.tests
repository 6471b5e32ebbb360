import ./samples { Ending }

const two_rooms = "door: Hall, Attic\n"

fn times_in(log: Str) -> List<Text> {
  house = parse(two_rooms + log)
  house.log.map(entry => "{house.day_name(entry)} {entry.clock()}")
}

test "reads every kind of line" {
  house = parse("""
    # Nobody was making toast.
    03:12:16, Tom, hall
    House: 14  Marmalade Terrace
    floor -1: Cellar, Hall

    door: HALL, Attic, 30s
    door: Cellar, Hall
    floor 2: attic
    3:12, Aunt Maud, Attic
    03:13, tom, Cellar
    """)

  expect house.name == "14 Marmalade Terrace"
  expect house.rooms == [
    Room { name: "Cellar", floor: -1 },
    Room { name: "Hall", floor: -1 },
    Room { name: "Attic", floor: 2 },
  ]
  expect house.doors == [Way { a: 1, b: 2, seconds: 30 }, Way { a: 0, b: 1, seconds: 20 }]
  expect house.witnesses == ["Tom", "Aunt Maud"]
  expect house.log.map(entry => (entry.clock(), entry.witness, entry.room))
    == [("03:12", 1, 2), ("03:12:16", 0, 1), ("03:13", 0, 0)]
}

test "a door that's listed twice takes the quicker time" {
  expect parse("door: A, B, 9\ndoor: B, A, 5s\ndoor: A, B").doors
    == [Way { a: 0, b: 1, seconds: 5 }]
}

test "sightings with the same time keep their order" {
  house = parse(two_rooms + "9:00, A, Attic\n9:00, B, Hall\n8:00, C, Hall")
  expect house.log.map(entry => house.witnesses[entry.witness]) == ["C", "A", "B"]
}

test "a log runs on past midnight" {
  expect times_in("23:59:58, A, Hall\n00:00:03, A, Hall") == ["Day 1 23:59:58", "Day 2 00:00:03"]
  expect times_in("1927-12-31 23:59, A, Hall\n00:01, A, Hall\n1927-01-05 9:00, A, Hall")
    == ["5 January 1927 09:00", "31 December 1927 23:59", "1 January 1928 00:01"]
}

test "a new day begins only if the clock goes back by more than twelve hours" {
  expect times_in("21:00, A, Hall\n9:00, A, Hall") == ["Day 1 09:00", "Day 1 21:00"]
  expect times_in("21:00, A, Hall\n8:59:59, A, Hall") == ["Day 1 21:00", "Day 2 08:59:59"]
}

test "a sighting that's written twice is there twice, however its lines end" {
  house = parse("\u{feff}9:00, A, Hall\r\n  9:00, A, Hall\t\r\n" + two_rooms + "9:00, A, Hall")
  expect house.log
    == List.filled(3, Sighting { at: 9 * 3600, has_seconds: false, witness: 0, room: 0 })
}

test "each mistake is reported with its line" {
  cases: List<(Text, Problem)> = [
    ("Hall adjoins Attic", :unknown_line),
    ("window: Hall", :unknown_line),
    ("door: Hall, ", :bad_name),
    ("door: Hall, A\u{1b}[2J", :bad_name),
    ("floor one: Hall", :bad_floor),
    ("floor 9999999999: Hall", :bad_floor),
    ("door: Hall", :bad_door),
    ("door: Hall, Attic, 0s", :bad_seconds),
    ("door: Hall, Attic, 4294967296s", :bad_seconds),
    ("door: Hall, Attic, Cellar", :bad_seconds),
    ("door: Hall, hall", :door_to_self),
    ("03:12, Maud", :bad_sighting),
    ("24:00, Maud, Hall", :bad_time),
    ("03:12:05.5, Maud, Hall", :bad_time),
    ("1927-02-29 03:12, Maud, Hall", :bad_time),
    ("03:12, Maud, Ballroom", :unknown_room("Ballroom")),
  ]

  for (line, problem) in cases { expect parse(two_rooms + line) fails :on_line(2, problem) }
  expect parse("house: A\nhouse: B") fails :on_line(2, :second_house)
  expect parse("floor 0: A\nfloor 1: A") fails :on_line(2, :two_floors)
  expect times_in("9:00, A, Hall\n1927-01-05 9:00, A, Hall") fails :on_line(3, :late_date)
  expect times_in("9999-12-31 23:00, A, Hall\n1:00, A, Hall") fails :on_line(3, :past_calendar)
  expect parse("") fails :no_rooms
}

test "a damaged account is read or refused, and never panics" (position: u16, new_byte: u8?) {
  var input =
    copy "house: H\nfloor -1: A, B, C\ndoor: A, C, 9s\n1927-01-05 23:59, M, A\n0:01, N, C".bytes
  index = Int(position) % input.size
  if new_byte is some(byte) { input[index] = byte } else { input.truncate(index) }
  house = parse(input.utf8_lossy()) catch _ { return }
  expect house.log.all(entry => entry.room < house.rooms.size)
}

test "sightings aren't lost in a comment or a room's name if lines end in a bare CR" {
  above = each("# The log", "floor 0: Attic, Hall")
  expect times_in("{above}\r3:12, Maud, Hall\r3:13, Tom, Attic\r").size == 2
}

test "any mix of line endings gives the same household and line numbers" (endings: [Ending; 7]) {
  lines: List<Text> = [
    "house: H", "# Note", "floor 1: A, B, C", " ", "9:00, M, A", "door: A, C", "9:01, N, C",
  ]
  text = List.filled_by(lines.size, at => lines[at] + endings[at].text).join("")
  expect parse(text) == parse(lines.join("\n"))
  expect parse(text + "oops") fails :on_line(8, :unknown_line)
}

// One line of each kind. Each `#` here is part of a name, or begins a comment.
const tidy: List<Text> = [
  "house: No #9",
  "#Note",
  "door: Hall, Flat #2",
  "floor 0: Hall, C# Room",
  "",
  "floor 1: Flat #2, A#",
  "door: C# Room, A#, 9s",
  "9:00, Lodger #1, Flat #2",
]

test "a # that doesn't stand alone is part of a name" {
  house = parse(tidy.join("\n"))
  expect house.name == "No #9" and house.witnesses == ["Lodger #1"]
  expect house.rooms.map(room => room.name) == ["Hall", "Flat #2", "C# Room", "A#"]
}

test "no remark, on any line, changes what an account says" (remark: Text) {
  if remark.chars.any(is_line_break) { return }
  gap = each(" ", "\t", "\u{a0}", "\u{3000}")
  ending = each("", gap + remark, gap + "x, 5s # {remark}")
  for at in 0..tidy.size {
    var lines = tidy
    lines[at] += "{gap}#{ending}"
    expect parse(lines.join("\n")) == parse(tidy.join("\n"))
  }
}

type Few = Int where 0 <= it <= 4
type HouseLine = floor(Few) | door(Few, Few)

test "given floors, an account is refused just if a door has a room that they lack" (
  written: List<HouseLine>,
) {
  lines = written.filter(line => not (line is :door(a, b) and a == b)) + [:door(0, 1)]
  text = lines
    .map(line => match line {
      :floor(room) => "floor 0: room {room}\n"
      :door(a, b) => "door: Room {a}, Room {b}\n"
    })
    .join("")

  has_floors = lines.any(line => line is :floor(_))
  var slips = List<Text>()
  for at, line in lines {
    :door(a, b) = line else continue
    for room in [a, b].filter(end => has_floors and not lines.has(:floor(end))) {
      slips.push("line {at + 1}: no floor lists the room 'Room {room}'")
    }
  }

  var refusal: Text? = none
  _ = parse(text) catch mistake { refusal = mistake.message() }
  expect refusal == slips.first()
}
