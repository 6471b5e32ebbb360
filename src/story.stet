// Tells the theory in plain words, for the terminal and for the poster's small print.
import ./household { Household }
import ./performances { hop_between }
import ./theory { Theory }

// Who smelled it and where, as in "03:12:05, Aunt Maud, Landing".
pub fn sighting(house: Household, entry: Size) -> Text {
  seen = house.log[entry]
  "{seen.clock()}, {house.witnesses[seen.witness]}, {house.room_name(seen.room)}"
}

// The day, if this entry opens a performance or is the first after midnight.
pub fn day_heading(house: Household, theory: Theory, entry: Size) -> Text? {
  goes_on =
    theory.arrivals[entry] is not none and house.log[entry - 1].day() == house.log[entry].day()
  if goes_on { none } else { house.day_name(house.log[entry]) }
}

// How the smell came to this entry.
pub fn arrival(house: Household, theory: Theory, entry: Size) -> Text {
  came = theory.arrivals[entry] else return "Enter the smell."
  hop = hop_between(house, came.source, entry)
  lapse = if not hop.is_exact {
    "Within {in_seconds(hop.seconds)}"
  } else if hop.seconds == 0 {
    "At the same time"
  } else {
    "{in_seconds(hop.seconds)} later"
  }

  when = match theory.smell {
    :wisp => lapse
    :spreading => "From No. {came.source + 1}, {lapse.lower_ascii()}"
  }

  if hop.from == hop.to { return "{when}, lingering." }

  var stops = List<Text>(), here = hop.from
  for step in came.route {
    way = theory.ways[step]
    if way.kind is :passage { stops.push("Passage {theory.letter_of(step)}") }
    here = way.other_end(here)
    if here == hop.to { break }
    stops.push(if here == theory.star { "the extra room" } else { "{house.room_name(here)}" })
  }

  if stops.is_empty() { "{when}, by the door." } else { "{when}, via {stops.join(", ")}." }
}

pub fn in_seconds(seconds: Int) -> Text { seconds.with_noun("second", "seconds") }

// An invented way, and the reason that it has to exist.
pub fn invention(house: Household, theory: Theory, at: Size) -> (Text, Text) {
  position = theory.known_door_count() + at
  way = theory.ways[position]
  name = if way.kind is :passage {
    letter = theory.letter_of(position)
    "Passage {letter}, from {house.room_name(way.a)} to {house.room_name(way.b)}"
  } else {
    "A door from {house.room_name(way.a)} to the extra room"
  }

  entry = theory.causes[at]
  reason = match theory.smell {
    :wisp => "Without it, No. {entry + 1} could not follow No. {entry} in time."
    :spreading => "Without it, the smell could not reach No. {entry + 1} in time."
  }

  (name, reason)
}

pub fn tell(house: Household, theory: Theory) -> Text {
  var text = ""
  for entry in 0..house.log.size {
    if day_heading(house, theory, entry) is some(day) { text.add("{day}\n") }
    text.add("  No. {entry + 1}. {sighting(house, entry)}. {arrival(house, theory, entry)}\n")
  }

  if not theory.has_star() { return text + "The known doors explain everything.\n" }
  text.add("There must be an extra room.\n")
  for at in 0..theory.causes.size {
    (name, reason) = invention(house, theory, at)
    text.add("  {name}. {reason}\n")
  }

  text
}
