// How the smell must have traveled, as reasoning.stet works it out.
import ./household { Way }
import ./performances { Arrival, Smell }
import ./words

pub data Theory {
  smell: Smell,
  ways: List<Way>,           // the known doors, and then the invented ways
  star: Size,                // the place that stands for the extra room
  arrivals: List<Arrival?>,  // for each entry, or none if it opens a performance
  causes: List<Size>,        // for each invented way, an entry that needs it
}

pub fn Theory.has_star(self) -> Bool { @ways.any(way => way.kind is :star_door) }

// It's also the position of the first invented way.
pub fn Theory.known_door_count(self) -> Size { @ways.size - @causes.size }

// The letter of the passage at this position among the ways.
pub fn Theory.letter_of(self, passage: Size) -> Text {
  require passage < @ways.size and @ways[passage].kind is :passage

  words.letters(@ways[@known_door_count()..passage].count(way => way.kind is :passage))
}

// Whether the smell took an invented way to this entry. It only does so if it has to.
pub fn Theory.is_mystery(self, entry: Size) -> Bool {
  @arrivals[entry] is some(arrival) and arrival.route.any(step => @ways[step].is_secret())
}
