// Reads the account of a household that a person writes. README.md describes the format.
import time
import unicode
import ./household { Household, Room, Sighting, Way, in_order_of_time, seconds_per_day }
import ./names { key_of }

// How long the smell takes from one room to the next, unless the door's line says.
pub const usual_door_seconds = 20

pub type Problem =
  | unknown_line
  | bad_name
  | second_house
  | bad_floor
  | two_floors
  | bad_door
  | bad_seconds
  | door_to_self
  | bad_sighting
  | bad_time
  | late_date
  | past_calendar
  | unknown_room(name: Text)
  | stray_room(name: Text)

fn Problem.message(self) -> Text {
  match self {
    :unknown_line =>
      "expected 'house:', 'floor N:', 'door:', or a sighting such as '03:12, Maud, Hall'"
    :bad_name => "a name is blank, or has a control character"
    :second_house => "the house already has a name"
    :bad_floor => "expected a floor such as 'floor 1: Landing, Nursery'"
    :two_floors => "a room can't be on two floors"
    :bad_door => "expected a door such as 'door: Hall, Kitchen' or 'door: Hall, Landing, 30s'"
    :bad_seconds => "a door takes a whole number of seconds from 1s to 4294967295s"
    :door_to_self => "a door can't lead from a room to itself"
    :bad_sighting => "expected a sighting such as '03:12:05, Aunt Maud, Landing'"
    :bad_time => "expected a time such as 03:12, 03:12:05 or 1927-01-05 03:12:05"
    :late_date => "if any sighting has a date, the first one must"
    :past_calendar => "that's after the year 9999"
    :unknown_room(name) => "no floor or door mentions the room '{name}'"
    :stray_room(name) => "no floor lists the room '{name}'"
  }
}

pub type Mistake = on_line(number: Int, problem: Problem) | no_rooms

pub fn Mistake.message(self) -> Text {
  match self {
    :on_line(number, problem) => "line {number}: {problem.message()}"
    :no_rooms => "the house has no rooms: add a line such as 'door: Hall, Kitchen'"
  }
}

// The household so far. The maps find a position by a name's key, or by a door's two rooms.
type Reader {
  house: Household,
  rooms: Map<Text, Size> = Map(),
  witnesses: Map<Text, Size> = Map(),
  doors: Map<(Size, Size), Size> = Map(),
}
  claim every key, at in @rooms {
    at < @house.rooms.size and key_of(@house.rooms[at].name) == key
  }
  claim every key, at in @witnesses {
    at < @house.witnesses.size and key_of(@house.witnesses[at]) == key
  }
  claim every at, room in @house.rooms { @rooms.get(key_of(room.name)) == at }
  claim every at, name in @house.witnesses { @witnesses.get(key_of(name)) == at }

fn Reader.new() -> Reader {
  Reader {
    house: Household { name: none, rooms: [], doors: [], witnesses: [], log: [], is_dated: false },
  }
}

// No room or witness is listed twice. That would split a room's doors, or swell a boast's count.
spec fn has_no_namesakes(house: Household) -> Bool {
  (every j, room in house.rooms {
    every i in 0..j { key_of(house.rooms[i].name) != key_of(room.name) }
  })
    and every j, name in house.witnesses {
      every i in 0..j { key_of(house.witnesses[i]) != key_of(name) }
    }
}

// If the account gives floors, they list every room, so a slip in a door's line can't make one.
spec fn has_no_stray_room(house: Household) -> Bool {
  (every room in house.rooms { room.floor is none })
    or every room in house.rooms { room.floor is not none }
}

// The lines that begin with a digit.
spec fn sighting_lines(lines: [Str]) -> [Str] {
  lines.filter(line => line.size > 0 and '0' <= line[0] <= '9')
}

// The sighting has the line's time, witness and room, and has seconds just if the line does.
spec fn records(house: Household, seen: Sighting, line: Str) -> Bool {
  [when, who, place] = line.split(',').list() else return false
  witness = house.witnesses.get(seen.witness) else return false
  room = house.rooms.get(seen.room) else return false
  is_time_of(seen.at, when)
    and seen.has_seconds == (when.count(":") == 2)
    and is_spelling_of(witness, who)
    and is_spelling_of(room.name, place)
}

spec fn is_spelling_of(name: Str, text: Str) -> Bool {
  written = names.read(text) else return false
  key_of(name) == key_of(written)
}

// A time with no date doesn't say which day it's on.
spec fn is_time_of(at: Int, text: Str) -> Bool {
  words = unicode.words(text)
  clock = words.last() else return false
  second = read_clock(clock) catch _ { return false }
  at.floor_mod(86_400) == second
    and if words.size > 1 {
      time.Date.parse(words[0]) is some(date) and at.floor_div(86_400) == date.day_number()
    }
}

pub fn parse(text: Str) -> Household {
  // The log comes out in order of time, however it was written.
  claim if succeeds {
    every i in 1..result.log.size { result.log[i - 1].at <= result.log[i].at }
  }

  // Every sighting that was written is in it once, there are no others, and ties keep their order.
  claim if succeeds {
    written = read_lines(lines_of(text))
    is_permutation(result.log, written.log)
      and keeps_ties(result.log, written.log, (a, b) => a.at < b.at)
      and Household { ..result, log: written.log } == written
  }

  claim if succeeds { has_no_namesakes(result) and has_no_stray_room(result) }

  house = read_lines(lines_of(text))
  Household { ..house, log: in_order_of_time(house.log) }
}

// Each line, trimmed and without its remark.
pub fn lines_of(text: Str) -> List<Str> {
  text.trim_prefix("\u{feff}")
    .lines()
    .flat_map(line => unicode.split_where(line, is_line_break))
    .map(line => unicode.trim(without_remark(line)))
}

// A remark begins at a `#` that stands alone, so "Flat #2" is a name.
fn without_remark(line: Str) -> Str {
  for (at, c) in unicode.char_indices(line) {
    if not c.is_space() { continue }
    rest = line[at + c.utf8_size()..].strip_prefix("#") else continue
    if rest.is_empty() or rest.chars.first() is some(next) and next.is_space() { return line[..at] }
  }

  line
}

fn is_line_break(c: Char) -> Bool { c is '\n'..='\r' | '\u{85}' | '\u{2028}' | '\u{2029}' }

// Leaves the log in the order in which it was written.
fn read_lines(lines: [Str]) -> Household {
  claim if succeeds { has_no_namesakes(result) and has_no_stray_room(result) }
  claim if succeeds { result.log.size == sighting_lines(lines).size }
  claim if succeeds {
    every at, line in sighting_lines(lines) { records(result, result.log[at], line) }
  }

  var reader = Reader()

  // The house is read first, so that a sighting may be written above the room that it names.
  var first_lines = List<Int>()  // for each room, the number of the first line that names it
  for index, line in lines {
    invariant reader.house.log.is_empty()

    if line.is_empty() or line.starts_with("#") or is_sighting(line) { continue }
    reader.read_house_line(line) catch problem { fail Mistake.on_line(index + 1, problem) }
    first_lines.grow_to(reader.house.rooms.size, index + 1)
  }

  if find_stray(reader.house.rooms) is some(room) {
    fail Mistake.on_line(first_lines[room], :stray_room(reader.house.rooms[room].name))
  }

  for index, line in lines {
    invariant reader.house.log.size == sighting_lines(lines[..index]).size
    invariant every at, done in sighting_lines(lines[..index]) {
      records(reader.house, reader.house.log[at], done)
    }

    if not is_sighting(line) { continue }
    reader.read_sighting(line) catch problem { fail Mistake.on_line(index + 1, problem) }
  }

  if reader.house.rooms.is_empty() { fail Mistake.no_rooms }
  reader.house
}

// The first room that only doors mention, if the account gives floors.
fn find_stray(rooms: [Room]) -> Int? {
  if rooms.all(room => room.floor is none) { return none }
  rooms.find_where(room => room.floor is none)
}

fn is_sighting(line: Str) -> Bool { line.get(0) is some(first) and first.is_digit() }

// What a line says up to its colon.
pub type Heading = house | door | floor(i32)

// Returns the rest of the line too.
pub fn read_heading(line: Str) -> (Heading, Str) {
  (head, some(rest)) = line.cut(':') else fail Problem.unknown_line
  keyword = head.trim().lower_ascii()
  if keyword == "house" { return (:house, rest) }
  if keyword == "door" { return (:door, rest) }
  digits = keyword.strip_prefix("floor") else fail Problem.unknown_line
  number = digits.trim().to_int() else fail Problem.bad_floor
  floor = i32.of(number) else fail Problem.bad_floor
  (:floor(floor), rest)
}

fn Reader.read_house_line(edit self, line: Str) {
  claim @house.log == old @house.log

  (heading, rest) = read_heading(line)
  match heading {
    :house => {
      if @house.name is not none { fail Problem.second_house }
      @house.name = names.read(rest) else fail Problem.bad_name
    }
    :door => @read_door(rest.split(',').list())
    :floor(floor) => for name in rest.split(',') {
      room = @add_room(name)
      if @house.rooms[room].floor is some(other) and other != floor { fail Problem.two_floors }
      @house.rooms[room].floor = floor
    }
  }
}

fn Reader.add_room(edit self, text: Str) -> Size {
  name = names.read(text) else fail Problem.bad_name
  room = @rooms.get_or_insert(key_of(name), @house.rooms.size)
  if room == @house.rooms.size { @house.rooms.push(Room { name }) }
  room
}

fn Reader.read_door(edit self, fields: [Str]) {
  if not (2 <= fields.size <= 3) { fail Problem.bad_door }
  a = @add_room(fields[0])
  b = @add_room(fields[1])
  if a == b { fail Problem.door_to_self }
  seconds: u32 = if fields.size == 3 { read_seconds(fields[2]) } else { usual_door_seconds }

  door = @doors.get_or_insert((min(a, b), max(a, b)), @house.doors.size)
  if door == @house.doors.size { @house.doors.push(Way { a, b, seconds }) }
  @house.doors[door].seconds = min(@house.doors[door].seconds, seconds)
}

fn read_seconds(text: Str) -> u32 {
  number = unicode.trim(text).trim_suffix("s").trim().to_int() else fail Problem.bad_seconds
  seconds = u32.of(number) else fail Problem.bad_seconds
  if seconds == 0 { fail Problem.bad_seconds }
  seconds
}

fn Reader.read_sighting(edit self, line: Str) {
  claim @house.rooms == old @house.rooms and (old @house.witnesses).is_prefix_of(@house.witnesses)
  claim if succeeds {
    @house.log.last() is some(seen)
      and @house.log == old @house.log + [seen]
      and records(@house, seen, line)
  }

  [when, who, place] = line.split(',').list() else fail Problem.bad_sighting
  at = @read_time(when)
  room_name = names.read(place) else fail Problem.bad_name
  room = @rooms.get(key_of(room_name)) else fail Problem.unknown_room(room_name)
  name = names.read(who) else fail Problem.bad_name
  witness = @witnesses.get_or_insert(key_of(name), @house.witnesses.size)
  if witness == @house.witnesses.size { @house.witnesses.push(name) }
  @house.log.push(Sighting { at, has_seconds: when.count(":") == 2, witness, room })
}

fn Reader.read_time(edit self, text: Str) -> Int {
  claim if succeeds { is_time_of(result, text) }
  claim identical(self, Reader {
    ..old self,
    house: Household { ..old @house, is_dated: @house.is_dated },
  })

  match unicode.words(text) {
    [date_text, clock] => {
      date = time.Date.parse(date_text) else fail Problem.bad_time
      if not @house.is_dated and not @house.log.is_empty() { fail Problem.late_date }
      @house.is_dated = true
      date.day_number() * seconds_per_day + read_clock(clock)
    }
    [clock] => {
      second = read_clock(clock)
      above = @house.log.last() else return second
      same_day = above.day() * seconds_per_day + second
      has_passed_midnight = above.at - same_day > seconds_per_day / 2
      if not has_passed_midnight { return same_day }
      if time.DayNumber.of(above.day() + 1) is none { fail Problem.past_calendar }
      same_day + seconds_per_day
    }
    else => fail Problem.bad_time
  }
}

// Returns the seconds since midnight. The hour may have one digit.
fn read_clock(text: Str) -> Int {
  padded = if text.find(':') == 1 { "0{text}" } else { "{text}" }
  clock = time.TimeOfDay.parse(padded) else fail Problem.bad_time
  if text.has('.') { fail Problem.bad_time }
  clock.ms_since_midnight() / 1000
}
