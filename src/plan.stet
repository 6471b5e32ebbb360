// Lays the house out in cutaway, as tiers of rooms. The extra room is in the middle of a tier near
// the middle of the house.
import ./household { Household, Way }
import ./kinds
import ./shapes { Rect, rect }
import ./theory { Theory }

pub const wall = 24

const least_house_width = 1100

// Rooms in neighboring tiers need this much floor in common for a hatch.
const least_hatch_floor = 90

// `places` run from left to right, and `outline` includes the walls around them.
pub data Tier { places: List<Size>, outline: Rect, is_underground: Bool }

// `rooms` and `tier_of` have an item for each place. `star` is the extra room's, if there is one.
pub data Plan { tiers: List<Tier>, rooms: List<Rect>, tier_of: List<Size>, star: Size? }

pub fn Plan.is_star(self, place: Size) -> Bool { @star == place }

pub data Widths { room: Int, star: Int }

// The house's top left corner is at the origin. `height_of` says how tall a place has to be, given
// its width.
pub fn lay_out(
  house: Household,
  theory: Theory,
  least: Widths,
  height_of: fn(Size, Int) -> Int,
) -> Plan {
  count = house.rooms.size + if theory.has_star() { 1 } else { 0 }
  floors = kinds.floors_of(house)
  var plan = Plan {
    tiers: stack_tiers(floors),
    rooms: List.filled(count, rect(0, 0, 0, 0)),
    tier_of: List.filled(count, 0),
    star: if theory.has_star() { theory.star } else { none },
  }

  if theory.has_star() { plan.wedge_in_star(theory) }
  plan.share_out_widths(least)
  plan.bring_neighbors_together(theory, floors)

  var top = 0
  for edit tier in plan.tiers {
    height = tier.places.map(place => height_of(place, plan.rooms[place].width)).max()
      else panic("no tier is empty")
    tier.outline = Rect { ..tier.outline, y: top, height: height + 2 * wall }
    for place in tier.places {
      plan.rooms[place] = Rect { ..plan.rooms[place], y: top + wall, height }
    }

    top += height + wall
  }

  plan
}

pub fn Plan.bounds(self) -> Rect {
  lowest = @tiers[@tiers.size - 1].outline
  rect(0, 0, lowest.width, lowest.bottom())
}

// From the top down. A storey that would make the house too long is folded into several tiers.
fn stack_tiers(floors: [Int]) -> List<Tier> {
  longest = max(6, (2 * floors.size).isqrt())
  rooms = List.filled_by(floors.size, room => Size(room)).sorted_by(room => -floors[room])
  var tiers = List<Tier>()
  for storey in rooms.chunks_by(room => floors[room]) {
    folds = storey.size.ceil_div(longest)
    for fold in reverse 0..folds {
      places = copy storey[storey.size * fold / folds..storey.size * (fold + 1) / folds]
      tiers.push(Tier { places, outline: rect(0, 0, 0, 0), is_underground: floors[storey[0]] < 0 })
    }
  }

  tiers
}

// The star will go a little off the middle tier, to have a room on each side or to be by its doors.
fn Plan.wedge_in_star(edit self, theory: Theory) {
  hosts = theory.ways.filter(way => way.kind is :star_door).map(way => way.a)
  chosen = List.filled_by(@tiers.size, at => at).min_by(at => {
    places = @tiers[at].places
    off_center = (2 * at + 1 - @tiers.size).abs()
    (off_center + if places.size < 2 { 3 } else { 0 }, -places.count(place => hosts.has(place)))
  }) else panic("a house has a room")

  edit places = @tiers[chosen].places
  places.insert(places.size.ceil_div(2), theory.star)
}

fn span(count: Int, room_width: Int) -> Int { count * (room_width + wall) + wall }

// Upper tiers may be set back, but none overhangs the one below.
fn Plan.share_out_widths(edit self, least: Widths) {
  var full = least_house_width
  for tier in @tiers {
    needed = if tier.places.any(place => @is_star(place)) {
      2 * span(tier.places.size / 2, least.room) + least.star
    } else {
      span(tier.places.size, least.room)
    }

    full = max(full, needed.round_up(2))
  }

  var width = 0
  for at in 0..@tiers.size {
    places = copy @tiers[at].places
    star_at = places.find_where(place => @is_star(place))
    is_full = star_at is not none or at == @tiers.size - 1
    width = if is_full {
      full
    } else {
      span(places.size, least.room * 7 / 5).round_up(2).clamp(width, full)
    }

    left = (full - width) / 2
    @tiers[at].outline = rect(left, 0, width, 0)
    for place in places { @tier_of[place] = at }
    if star_at is some(middle) {
      wing = (full - least.star) / 2
      @rooms[places[middle]] = rect(wing, 0, full - 2 * wing, 0)
      @divide(places[..middle], 0, wing)
      @divide(places[middle + 1..], full - wing, wing)
    } else if @tiers[at].is_underground {
      // The rest is foundations.
      dug = min(width, span(places.size, 2 * least.room))
      @divide(places, (full - dug) / 2, dug)
    } else {
      @divide(places, left, width)
    }
  }
}

// Shares a width evenly, with a wall at each end and between the rooms.
fn Plan.divide(edit self, places: [Size], left: Int, width: Int) {
  for at, place in places {
    start = (width - wall) * at / places.size + wall
    end = (width - wall) * (at + 1) / places.size
    @rooms[place] = rect(left + start, 0, end - start, 0)
  }
}

// Whether two places share a wall, or enough of a floor for a hatch.
pub fn Plan.touch(self, a: Size, b: Size) -> Bool {
  shared = min(@rooms[a].right(), @rooms[b].right()) - max(@rooms[a].x, @rooms[b].x)
  match (@tier_of[a] - @tier_of[b]).abs() {
    0 => shared == -wall
    1 => shared >= least_hatch_floor
    else => false
  }
}

// How badly a way suits the plan. It matters most that the star is next to the rooms it opens on.
fn Plan.strain(self, way: Way) -> Int {
  if @touch(way.a, way.b) { return 0 }
  across = (@rooms[way.a].center().x - @rooms[way.b].center().x).abs()
  distance = 600 + across + 250 * (@tier_of[way.a] - @tier_of[way.b]).abs()
  if way.kind is :star_door { 3 * distance } else { distance }
}

// Swaps rooms on the same floor for as long as that helps.
fn Plan.bring_neighbors_together(edit self, theory: Theory, floors: [Int]) {
  var ways_at = List.filled(@rooms.size, List<Way>())
  for way in theory.ways {
    ways_at[way.a].push(way)
    ways_at[way.b].push(way)
  }

  var has_improved = true
  while has_improved {
    has_improved = false
    for a in 0..floors.size {
      for b in 0..a {
        if floors[a] != floors[b] { continue }
        before = @total_strain(ways_at[a]) + @total_strain(ways_at[b])
        @swap_rooms(a, b)
        after = @total_strain(ways_at[a]) + @total_strain(ways_at[b])
        if after < before { has_improved = true } else { @swap_rooms(a, b) }
      }
    }
  }

  for edit tier in @tiers { tier.places.clear() }
  for place in List.filled_by(@rooms.size, at => Size(at)).sorted_by(at => @rooms[at].x) {
    @tiers[@tier_of[place]].places.push(place)
  }
}

fn Plan.total_strain(self, ways: [Way]) -> Int { ways.sum(way => @strain(way)) }

fn Plan.swap_rooms(edit self, a: Size, b: Size) {
  @rooms.swap(a, b)
  @tier_of.swap(a, b)
}
