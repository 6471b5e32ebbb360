// Arranges the inside of each room: a nameplate at the top, a numbered hoop below it for each
// sighting, and space on the floor.
import ./household { Household, Sighting }
import ./inks
import ./lettering { Label, Style, line_height, width_of }
import ./plan { Plan, Widths }
import ./shapes { Point, Rect, point }
import ./theory { Theory }

const least_room_width = 210
const least_room_height = 240
const star_width = 320
const star_height = 340
const floor_space = 122
const side_margin = 18
const token_size = 23

// What hangs in a room: a hoop for an entry of the log, or the mouth of a passage.
pub type Token = hoop(entry: Size) | mouth(way: Size, letter: Text)

pub data Hanging { token: Token, center: Point, label: Label }

pub data Interior { box: Rect, nameplate: Label, hangings: List<Hanging> }

// The panel that's painted behind the room's name.
pub fn Interior.name_panel(self) -> Rect { @nameplate.box.grown(11, 4) }

// `interiors` has the known rooms, and `radius` is that of every token.
pub data Layout { plan: Plan, interiors: List<Interior>, radius: Int }

// In the order of the log.
pub fn Layout.hoop_centers(self) -> List<Point> {
  var hoops = List<(Size, Point)>()
  for interior in @interiors {
    for hanging in interior.hangings {
      if hanging.token is :hoop(entry) { hoops.push((entry, hanging.center)) }
    }
  }

  hoops.sorted_by(hoop => hoop.0).map(hoop => hoop.1)
}

// Where the passage at this position among the ways opens into one of its two rooms.
pub fn Layout.mouth_of(self, passage: Size, room: Size) -> Point {
  @interiors[room].hangings.first_where(
    each => each.token is :mouth(at, _) and at == passage
  )?.center else panic("a passage has a mouth at each end")
}

fn Token.text(self) -> Text {
  match self {
    :hoop(entry) => "{entry + 1}"
    :mouth(_, letter) => letter
  }
}

// The hoops among these tokens are just those of the room's sightings, once each and in order.
spec fn has_hoops_of(log: [Sighting], room: Int, tokens: [Token]) -> Bool {
  (every entry, seen in log {
    if seen.room == room { tokens.has(:hoop(entry)) }
  })
    and (every token in tokens {
      if token is :hoop(entry) { entry < log.size and log[entry].room == room }
    })
    and every j in 0..tokens.size {
      every i in 0..j {
        if tokens[i] is :hoop(a) and tokens[j] is :hoop(b) { a < b }
      }
    }
}

// What hangs in each known room: its hoops, and then the mouths of its passages.
fn tokens_by_room(house: Household, theory: Theory) -> List<List<Token>> {
  claim result.size == house.rooms.size
  claim every seen in house.log { seen.room < house.rooms.size }
  claim every room, tokens in result { has_hoops_of(house.log, room, tokens) }

  var tokens = List.filled(house.rooms.size, List<Token>())
  for entry, sighting in house.log {
    invariant every room, own in tokens { has_hoops_of(house.log[..entry], room, own) }

    tokens[sighting.room].push(:hoop(entry))
  }

  for at, way in theory.ways {
    if way.kind is not :passage { continue }
    letter = theory.letter_of(at)
    tokens[way.a].push(:mouth(at, letter))
    tokens[way.b].push(:mouth(at, letter))
  }

  tokens
}

pub fn arrange(house: Household, theory: Theory) -> Layout {
  // Every sighting has one hoop, in the room where it happened, and a room's hoops are in order.
  claim result.interiors.size == house.rooms.size
  claim every seen in house.log { seen.room < result.interiors.size }
  claim every room, interior in result.interiors {
    result.plan.rooms.get(room) == interior.box
      and has_hoops_of(house.log, room, interior.hangings.map(each => each.token))
  }

  tokens = tokens_by_room(house, theory)

  // Rooms widen to keep the fullest one roughly square, and to spare ordinary words from breaking.
  var radius = 25, room_width = least_room_width
  for token in tokens.join([]) {
    radius = max(radius, width_of(token.text(), token_size) / 2 + 11)
  }

  for at, room in house.rooms {
    room_width = max(room_width, tokens[at].size.isqrt() * pitch(radius) + 2 * side_margin)
    for word in room.name.words() {
      room_width =
        max(room_width, min(width_of(word, lettering.smallest_size) + 2 * side_margin, 330))
    }
  }

  // The star grows with the house, so that it's never lost in the crowd.
  star = max(star_width, 70 * house.rooms.size.isqrt()) * room_width / least_room_width
  least = Widths { room: room_width, star }
  floor_plan = plan.lay_out(house, theory, least, (place, width) => {
    if place == theory.star { return star_height * width / star_width }
    trial = furnish(house.room_name(place), tokens[place], radius, shapes.rect(0, 0, width, 0))
    lowest =
      trial.hangings.last().map(last => last.center.y + radius) else trial.nameplate.box.bottom()
    max(least_room_height, lowest + floor_space)
  })

  interiors = List.filled_by(house.rooms.size, room => {
    furnish(house.room_name(room), tokens[room], radius, floor_plan.rooms[room])
  })

  Layout { plan: floor_plan, interiors, radius }
}

fn pitch(radius: Int) -> Int { 2 * radius + 8 }

fn furnish(name: Str, tokens: [Token], radius: Int, box: Rect) -> Interior {
  claim result.box == box and result.hangings.map(each => each.token) == tokens

  (left, width) = (box.x + side_margin, box.width - 2 * side_margin)
  size = lettering.size_to_fit(name, width, lettering.smallest_size, 25)
  nameplate = lettering.set(:room, name, Style { size }, left, box.y + 8, width)

  var hangings = List<Hanging>(), y = nameplate.box.bottom() + 20 + radius
  for row in tokens.chunks(width / pitch(radius)) {
    invariant hangings.map(each => each.token) + _rest.remaining().flat_map(each => each) == tokens

    spec done = hangings.map(each => each.token)
    for at, token in row {
      invariant hangings.map(each => each.token) == done + row[..at]

      center = point(left + width * (2 * at + 1) / (2 * row.size), y)
      hangings.push(Hanging { token, center, label: token_label(token, center, radius) })
    }

    y += pitch(radius)
  }

  Interior { box, nameplate, hangings }
}

fn token_label(token: Token, center: Point, radius: Int) -> Label {
  role: lettering.Role = if token is :hoop(_) { :hoop } else { :passage }
  ink = if token is :hoop(_) { inks.black } else { inks.white }
  top = center.y - line_height(token_size) / 2
  lettering.set(
    role,
    token.text(),
    Style { size: token_size, ink },
    center.x - radius,
    top,
    2 * radius,
  )
}
