// A house, and its log of burnt-toast smells. Rooms and witnesses are known by their positions in
// the household's lists.
import time

pub const seconds_per_day = 86_400

// `floor` is none if the account doesn't say which floor the room is on.
pub data Room { name: Text, floor: i32? = none }

// The account gives the known doors. The others are invented: a door of the extra room, which is
// the star of the show, or a passage between two known rooms.
pub type WayKind = known_door | star_door | passage

// A way between two places, which the smell can take in either direction. A place is a known room
// or the extra room, which is always at the `b` end of its doors.
pub data Way { a: Size, b: Size, seconds: u32, kind: WayKind = :known_door }

pub fn Way.is_secret(self) -> Bool { @kind is not :known_door }

pub fn Way.other_end(self, end: Size) -> Size {
  if end == @a { @b } else { @a }
}

// Seconds from the start of 1970, or in a log with no dates, from the start of its first day.
pub type Second = Int where -(1 << 60) <= it <= 1 << 60

// A time without seconds means some second of its minute, and `at` is the first of them.
pub data Sighting { at: Second, has_seconds: Bool, witness: Size, room: Size }

pub data Household {
  name: Text?,
  rooms: List<Room>,
  doors: List<Way>,
  witnesses: List<Text>,
  log: List<Sighting>,  // in order of time
  is_dated: Bool,
}

// Sightings with the same time stay in the order in which they were written.
pub fn in_order_of_time(entries: [Sighting]) -> List<Sighting> {
  // No sighting is lost, repeated or altered, and none comes before an earlier one.
  claim is_permutation(result, entries)
  claim every i in 1..result.size { result[i - 1].at <= result[i].at }
  claim keeps_ties(result, entries, (a, b) => a.at < b.at)

  entries.sorted_by(entry => entry.at)
}

pub fn Sighting.day(self) -> Int { @at.floor_div(seconds_per_day) }

// The last second that its time may mean.
pub fn Sighting.latest(self) -> Int {
  if @has_seconds { @at } else { @at + 59 }
}

// The time of day, as in "03:12:05", or "03:12" if that's all that the log gives.
pub fn Sighting.clock(self) -> Text {
  second = @at.floor_mod(seconds_per_day)
  minute = "{(second / 3600).zero_pad(2)}:{(second / 60 % 60).zero_pad(2)}"
  if @has_seconds { "{minute}:{(second % 60).zero_pad(2)}" } else { minute }
}

// The day of a sighting, as in "5 January 1927", or "Day 2" in a log with no dates.
pub fn Household.day_name(self, sighting: Sighting) -> Text {
  if not @is_dated { return "Day {sighting.day() + 1}" }
  date = time.Date.from_day_number(sighting.day())
  "{date.day} {time.month_names[date.month - 1]} {date.year}"
}

pub fn Household.room_name(self, room: Size) -> Str { @rooms[room].name }
