// Finds where each way goes in the cutaway, and draws it. Rooms that touch get a door or a hatch.
// Others are joined by a duct, which runs inside the floors and walls.
import ./household { Way }
import ./inks
import ./interiors { Interior, Layout }
import ./piece { Piece }
import ./plan { Plan, wall }
import ./shapes { Point, Rect, box_around, point, polyline, rect }
import ./theory { Theory }

// With its outline, and a little space around it.
const vent_radius = 19

// A duct's points run from its way's `a` to its `b`.
pub type Doorway = door(Point) | hatch(Point) | duct(List<Point>)

// Returns a doorway for each of the theory's ways.
pub fn locate(theory: Theory, layout: Layout) -> List<Doorway> {
  var doorways = List<Doorway>(), known_vents = List<Point>()
  for at, way in theory.ways {
    doorway = locate_one(theory, layout, at, known_vents)
    if way.kind is :known_door { known_vents.append(doorway.vents()) }
    doorways.push(doorway)
  }

  doorways
}

fn Doorway.vents(self) -> List<Point> {
  :duct(points) = self else return []
  [points[0], points[points.size - 1]]
}

fn locate_one(theory: Theory, layout: Layout, at: Size, known_vents: [Point]) -> Doorway {
  (way, floor_plan) = (theory.ways[at], layout.plan)
  (a, b) = (floor_plan.rooms[way.a], floor_plan.rooms[way.b])
  lane = (at % 3 - 1) * 5
  if way.kind is :passage {
    (start, end) = (layout.mouth_of(at, way.a), layout.mouth_of(at, way.b))
    return :duct([start] + run_duct(floor_plan, way, start.x, end.x, lane) + [end])
  }

  (left, right) = (max(a.x, b.x), min(a.right(), b.right()))
  if not floor_plan.touch(way.a, way.b) {
    var start_x = side_facing(a, b) + 3 * lane
    if way.kind is :star_door {
      usual = just_inside(a, point(start_x, if b.y < a.y { a.y } else { a.bottom() }))
      start_x = clear_of(known_vents, usual, layout.interiors[way.a]).x
    }

    end_x = side_facing(b, a) + 3 * lane
    run = run_duct(floor_plan, way, start_x, end_x, lane)
    return :duct([just_inside(a, run[0])] + run + [just_inside(b, run[run.size - 1])])
  }

  if a.y == b.y {
    height = if way.kind is :star_door { a.height * 55 / 100 } else { 62 }
    return :door(point((left + right) / 2, a.bottom() - height))
  }

  // A hatch keeps to one side, where its ladder is clear of the nameplate.
  lower = if a.y > b.y { a } else { b }
  is_on_left = lower.center().x - left > right - lower.center().x
  :hatch(point(if is_on_left { left + 45 } else { right - 45 }, lower.y - wall / 2))
}

fn side_facing(room: Rect, other: Rect) -> Int {
  if other.center().x < room.center().x { room.x + 40 } else { room.right() - 40 }
}

fn vent_box(center: Point) -> Rect { box_around(center, vent_radius, vent_radius) }

// Slides a vent along its floor or ceiling if it would touch a known one, but not behind the
// nameplate if it can help it.
fn clear_of(known_vents: [Point], usual: Point, room: Interior) -> Point {
  taken = known_vents.map(vent_box).filter(box => box.overlaps(room.box))
  if not taken.any(box => box.overlaps(vent_box(usual))) { return usual }

  panel = room.name_panel()
  List
      .filled_by(
        room.box.width - 2 * vent_radius,
        x => point(room.box.x + vent_radius + x, usual.y),
      )
      .filter(spot => not taken.any(box => box.overlaps(vent_box(spot))))
      .min_by(spot => (panel.overlaps(vent_box(spot)), (spot.x - usual.x).abs()))
    else panic("known vents keep to the corners")
}

fn just_inside(room: Rect, outside: Point) -> Point {
  point(outside.x, outside.y.clamp(room.y + 14, room.bottom() - 20))
}

// Runs along a floor, and through each tier in between by the wall that's least out of its way.
fn run_duct(floor_plan: Plan, way: Way, start_x: Int, end_x: Int, lane: Int) -> List<Point> {
  (first, last) = (floor_plan.tier_of[way.a], floor_plan.tier_of[way.b])
  if first > last {
    return run_duct(floor_plan, Way { ..way, a: way.b, b: way.a }, end_x, start_x, lane).reversed()
  }

  var x = start_x, y = floor_plan.rooms[way.a].bottom() + wall / 2 + lane
  var points: List<Point> = [point(x, y)]
  for tier in first + 1..max(last, first + 1) {
    boxes = floor_plan.tiers[tier].places
      .filter(place => not floor_plan.is_star(place))
      .map(place => floor_plan.rooms[place])
    walls = boxes.flat_map(box => [box.x - wall / 2, box.right() + wall / 2])
    nearest = walls.min_by(each => {
      is_footlit = floor_plan.star is some(star)
        and floor_plan.rooms[star].grown(wall, 0).holds(rect(each, y + wall, 0, 0))
      (is_footlit, (each - x).abs() + (each - end_x).abs())
    }) else panic("every tier has a known room")

    x = nearest + lane
    points.push(point(x, y))
    y = boxes[0].bottom() + wall / 2 + lane
    points.push(point(x, y))
  }

  points + [point(end_x, y)]
}

// Known ways are plain wood, and invented ones are purple and gold.
pub fn draw(edit art: Piece, theory: Theory, floor_plan: Plan, doorways: [Doorway]) {
  for at, doorway in doorways {
    way = theory.ways[at]
    is_secret = way.is_secret()
    match doorway {
      :door(center) => art.stamp(if is_secret { :secret_door } else { :door }, center)
      :hatch(center) => {
        lower = if floor_plan.rooms[way.a].y > center.y { way.a } else { way.b }
        if not is_secret {
          draw_ladder(edit art, center, floor_plan.rooms[lower].bottom() - 10)
        }

        art.stamp(if is_secret { :secret_hatch } else { :hatch }, center)
      }
      :duct(points) => {
        path = polyline(points)
        art.stroke(path, inks.black, if is_secret { 21 } else { 14 })
        art.stroke(
          path,
          if is_secret { inks.gold } else { inks.pine },
          if is_secret { 17 } else { 9 },
        )
        if is_secret { art.stroke(path, inks.plum, 11) }
      }
    }
  }

  // Vents go on last, so that no duct hides one.
  for at, doorway in doorways {
    for vent in doorway.vents() {
      art.stamp(:vent, vent, fill: if theory.ways[at].is_secret() { inks.gold } else { inks.pine })
    }
  }
}

fn draw_ladder(edit art: Piece, top: Point, floor: Int) {
  var path = "M{top.moved(-15, 0)}V{floor}M{top.moved(15, 0)}V{floor}"
  for y in top.y + 26..floor - 8 by 22 { path.add("M{top.x - 15} {y}h30") }
  art.stroke(path, inks.black, 8)
  art.stroke(path, inks.pine, 4)
}
