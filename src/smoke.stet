// The smell's flight: from hoop to hoop along the theory's routes, looping the loop on the way.
import ./doorways { Doorway }
import ./household { Household }
import ./inks
import ./interiors { Layout }
import ./piece { Piece }
import ./shapes { Point, Rect, point, polyline }
import ./theory { Theory }
import ./trails

const loop_radius = 34

// A stretch of smoke across one place, or with no place, inside a duct.
pub data Strand { points: List<Point>, place: Size? }

// A long log would smother the house, so each place has one loop at most, and a stretch that's
// flown many times is drawn once. `flown` has the two ends of each.
pub data Flight {
  strands: List<Strand> = [],
  loops: Map<Size, Point> = Map(),
  flown: Set<(Size?, Point, Point)> = Set(),
}

pub fn fly(house: Household, theory: Theory, layout: Layout, doorways: [Doorway]) -> Flight {
  hoops = layout.hoop_centers()
  var flight = Flight {}
  for entry, hoop in hoops {
    arrival = theory.arrivals[entry] else {
      inward = if hoop.x < layout.plan.rooms[house.log[entry].room].center().x { 1 } else { -1 }
      curl = [
        hoop.moved(20 * inward, 80),
        hoop.moved(44 * inward, 52),
        hoop.moved(6 * inward, 44),
        hoop,
      ]
      flight.strands.push(Strand { points: curl, place: house.log[entry].room })
      continue
    }

    var here = house.log[arrival.source].room, from = hoops[arrival.source]
    for at, step in arrival.route {
      through = match doorways[step] {
        :door(center) | :hatch(center) => List.filled(1, center)
        :duct(points) => if here == theory.ways[step].a { points } else { points.reversed() }
      }

      flight.swing(layout, here, from, through[0], is_passing: at > 0)
      from = through[through.size - 1]
      if through.size > 1 and flight.flown.add((none, through[0], from)) {
        flight.strands.push(Strand { points: through, place: none })
      }

      here = theory.ways[step].other_end(here)
    }

    flight.swing(layout, here, from, hoop, is_passing: false)
  }

  flight
}

// Crosses a place. The smoke loops if it's only passing or has far to go, and otherwise dips.
fn Flight.swing(edit self, layout: Layout, place: Size, from: Point, to: Point, is_passing: Bool) {
  if not @flown.add((place, from, to)) { return }
  room = layout.plan.rooms[place]
  is_star = layout.plan.is_star(place)
  (reach, drop) = ((to.x - from.x).abs(), (to.y - from.y).abs())
  x = if is_star { room.center().x } else { inside(room, (from.x + to.x) / 2) }
  bar = point(x, room.y + room.height * (if is_star { 31 } else { 50 }) / 100)
  is_clear = is_star or layout.interiors[place].hangings.all(each => {
    (each.center.x - bar.x).abs() + (each.center.y - bar.y).abs() > 2 * loop_radius + layout.radius
  })

  // Varying the dip keeps a return journey from hiding behind the outward one.
  slack = @strands.size % 3 * 10
  middle: List<Point> = if (is_passing or reach > 200) and is_clear and not @loops.has(place) {
    @loops[place] = bar
    loop_round(bar, if to.x < from.x { -loop_radius } else { loop_radius })
  } else if is_star {
    // It keeps above the chair.
    [
      point((from.x + x) / 2 + (from.x - x) / 5, bar.y + 30 + slack),
      point(x, bar.y - slack),
      point((to.x + x) / 2 + (to.x - x) / 5, bar.y + 30 + slack),
    ]
  } else if drop <= reach {
    [
      point(
        (from.x + to.x) / 2,
        min(max(from.y, to.y) + 16 + reach / 6, room.bottom() - 50) + slack,
      ),
    ]
  } else {
    [point(x + (30 + slack) * if x < room.center().x { 1 } else { -1 }, (from.y + to.y) / 2)]
  }

  @strands.push(Strand { points: [from] + middle + [to], place })
}

fn inside(room: Rect, x: Int) -> Int {
  x.clamp(room.x + 2 * loop_radius, room.right() - 2 * loop_radius)
}

fn loop_round(bar: Point, ahead: Int) -> List<Point> {
  [
    bar.moved(-ahead / 4, loop_radius + 10),
    bar.moved(ahead, 0),
    bar.moved(0, -loop_radius),
    bar.moved(-ahead, 0),
    bar.moved(ahead / 4, loop_radius + 10),
  ]
}

// A spreading smell hangs in each known room that its smoke is in, in banks that thicken upward.
pub fn Flight.draw_haze(self, edit art: Piece, layout: Layout) {
  visited = Set.of(@strands.filter_map(strand => strand.place))
  for room, interior in layout.interiors {
    if not visited.has(room) { continue }
    box = interior.box
    art.draw("""
      <g id="haze-{room}" fill="{trails.tint}" fill-opacity=".2"><rect x="{box.x}" y="{box.y}" width="{box.width}" height="{box.height}"/><path d="{bank(box, 62, 70)}"/><path d="{bank(box, 34, 52)}"/></g>
      """)
  }
}

// Fills this much of the room from the ceiling down, and ends in billows of about this width.
fn bank(room: Rect, percent: Int, billow: Int) -> Text {
  y = room.y + room.height * percent / 100
  count = room.width / billow
  var path = "M{room.right()} {room.y}H{room.x}V{y}"
  for at in 1..=count {
    path.add("A{billow * 3 / 4} {billow * 3 / 4} 0 0 0 {room.x + room.width * at / count} {y}")
  }

  path + "z"
}

pub fn Flight.draw(self, edit art: Piece, layout: Layout) {
  // Each loop goes round a trapeze, except in the extra room, which has just a chair and a plate.
  for place, bar in @loops {
    if layout.plan.is_star(place) { continue }
    ceiling = layout.plan.rooms[place].y
    art.stroke("M{bar.moved(-13, 0)}V{ceiling}M{bar.moved(13, 0)}V{ceiling}", inks.black, 2)
    art.stroke("M{bar.moved(-16, 0)}h32", inks.black, 8)
    art.stroke("M{bar.moved(-16, 0)}h32", inks.gold, 4)
  }

  // The busier a place is, the thinner its smoke. Only its first strand gets a puff.
  var crossings = List.filled(layout.plan.rooms.size, 0), puffed = Set<Size>()
  for strand in @strands {
    if strand.place is some(place) { crossings[place] += 1 }
  }

  for strand in @strands {
    place = strand.place else {
      art.stroke(polyline(strand.points), trails.tint, 5, dashes: "9 13")
      continue
    }

    girth = 23 - 2 * crossings[place]
    if girth >= 5 {
      trails.draw(edit art, strand.points, girth)
    } else {
      trails.draw_thread(edit art, strand.points)
    }

    if strand.points.size < 5 and puffed.add(place) {
      art.stamp(:puff, strand.points[1], fill: trails.tint, is_mirrored: place % 2 == 0)
    }
  }
}
