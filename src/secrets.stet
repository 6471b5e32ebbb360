// Chooses the secret ways that a house needs: doors of the extra room, and passages. The smell
// crosses them in no time. The extra room is the place that's numbered after the known rooms.
import ./household { Household, Way }
import ./performances { Sources, hop_between }
import ./routes { Atlas }

// As many as the extra room has walls, though two may be drawn in the same one.
const max_star_doors = 4

// `cause` is an entry of the log that the smell can't reach in time without the way.
pub data Secret { way: Way, cause: Size }

// It leads from a known room to another or to the extra room, as its kind says, and takes no time.
pub spec fn is_secret_way(house: Household, way: Way) -> Bool {
  way.a < house.rooms.size and way.a != way.b and way.seconds == 0 and match way.kind {
    :known_door => false
    :star_door => way.b == house.rooms.size
    :passage => way.b < house.rooms.size
  }
}

pub spec fn joins_two_rooms(house: Household, mystery: Sources) -> Bool {
  from = house.log.get(mystery.first)?.room else return false
  to = house.log.get(mystery.entry)?.room else return false
  from < house.rooms.size and to < house.rooms.size and from != to
}

// Each passage would take the extra room past four doors, if both of its ends had to open on it.
pub spec fn has_no_door_to_spare(ways: [Way]) -> Bool {
  every passage in ways {
    passage.kind is :star_door
      or ways.count(way => way.kind is :star_door) + doors_lacking(ways, passage) > 4
  }
}

spec fn doors_lacking(ways: [Way], passage: Way) -> Int {
  has_a = any way in ways { way.a == passage.a and way.kind is :star_door }
  has_b = any way in ways { way.a == passage.b and way.kind is :star_door }
  Int(not has_a) + Int(not has_b)
}

pub proof fn order_spares_no_door(a: [Secret], b: [Secret]) {
  require is_permutation(a, b), has_no_door_to_spare(b.map(secret => secret.way))
  claim has_no_door_to_spare(a.map(secret => secret.way))

  permutation_map(a, b, secret => secret.way)
}

pub proof fn only_star_doors_reach_the_star(house: Household, invented: [Way]) {
  require every door in house.doors { door.a < house.rooms.size and door.b < house.rooms.size }
  require every way in invented { is_secret_way(house, way) }

  spec star = house.rooms.size
  claim (house.doors + invented).count(way => way.a == star or way.b == star)
    == invented.count(way => way.kind is :star_door)
}

// Returns ways that explain all of the mysteries, none of which can be spared.
pub fn suppose(house: Household, mysteries: [Sources]) -> List<Secret> {
  proved require every mystery in mysteries { joins_two_rooms(house, mystery) }
  claim every secret in result { is_secret_way(house, secret.way) }
  claim result.count(secret => secret.way.kind is :star_door) <= max_star_doors
  claim has_no_door_to_spare(result.map(secret => secret.way))

  var secrets = without_needless(house, mysteries, dig_passages(house, mysteries))

  // Each round leaves one passage fewer, and never makes a route slower.
  while passage_to_absorb(house, secrets) is some(passage) {
    invariant secrets.count(secret => secret.way.kind is :star_door) <= max_star_doors

    ways = absorbed(house, secrets.map(secret => secret.way), passage)
    secrets = without_needless(house, mysteries, ways)
  }

  secrets
}

// The same ways, each with the first entry that needs it. `suppose` may name a later one, if the
// first could still go by some other way that was bricked up afterward.
pub fn with_first_causes(
  house: Household,
  mysteries: [Sources],
  secrets: [Secret],
) -> List<Secret> {
  claim result.map(secret => secret.way) == secrets.map(secret => secret.way)

  ways = secrets.map(secret => secret.way)
  var taken = secrets_taken(house, mysteries, ways), named = List<Secret>()
  for way in ways {
    cause = reroute(house, mysteries, ways.filter(other => other != way), way, edit taken)
      else panic("every secret is needed")
    named.push(Secret { way, cause })
  }

  named
}

fn star_door(house: Household, room: Size) -> Way {
  Way { a: room, b: house.rooms.size, seconds: 0, kind: :star_door }
}

fn atlas_with(house: Household, ways: [Way]) -> Atlas {
  Atlas(house.rooms.size + 1, house.doors + ways)
}

// The quickest mysteries go first, since their passages often serve for slower ones nearby. A
// passage leads from a mystery's first source, which leaves the smell the most time to go on.
fn dig_passages(house: Household, mysteries: [Sources]) -> List<Way> {
  proved require every mystery in mysteries { joins_two_rooms(house, mystery) }
  claim every way in result { is_secret_way(house, way) and way.kind is :passage }

  var passages = List<Way>(), atlas = atlas_with(house, [])
  for mystery in mysteries.sorted_by(each => hop_between(house, each.first, each.entry).seconds) {
    if mystery.find_arrival(house, atlas) is not none { continue }
    hop = hop_between(house, mystery.first, mystery.entry)
    passages.push(Way { a: hop.from, b: hop.to, seconds: 0, kind: :passage })
    atlas = atlas_with(house, passages)
  }

  passages
}

// A passage that the extra room has the doors to replace, and that takes as few new ones as any.
fn passage_to_absorb(house: Household, secrets: [Secret]) -> Way? {
  proved require every secret in secrets { is_secret_way(house, secret.way) }
  claim if result is none { has_no_door_to_spare(secrets.map(secret => secret.way)) }

  ways = secrets.map(secret => secret.way)
  spare_doors = max_star_doors - ways.count(way => way.kind is :star_door)
  passages = ways.filter(way => way.kind is :passage)
  best = try passages.min_by(passage => new_doors_for(house, ways, passage))
  if new_doors_for(house, ways, best) <= spare_doors { best } else { none }
}

// Gives each end of the passage a door to the extra room, in its place.
fn absorbed(house: Household, ways: [Way], passage: Way) -> List<Way> {
  proved require is_secret_way(house, passage) and passage.kind is :passage
  claim every way in result { ways.has(way) or is_secret_way(house, way) }
  claim result.count(way => way.kind is :star_door)
    == ways.count(way => way.kind is :star_door) + new_doors_for(house, ways, passage)

  var rest = ways.filter(way => way != passage)
  rest.push_unique(star_door(house, passage.a))
  rest.push_unique(star_door(house, passage.b))
  rest
}

fn new_doors_for(house: Household, ways: [Way], passage: Way) -> Int {
  claim if every way in ways { is_secret_way(house, way) } {
    result == doors_lacking(ways, passage)
  }

  [passage.a, passage.b].count(room => not ways.has(star_door(house, room)))
}

// Tries bricking up each way, the latest first. One pass is enough, because a way that's needed is
// still needed after others are gone.
fn without_needless(house: Household, mysteries: [Sources], ways: [Way]) -> List<Secret> {
  claim every secret in result { ways.has(secret.way) }
  claim result.count(secret => secret.way.kind is :star_door)
    <= ways.count(way => way.kind is :star_door)

  var open = copy ways, kept = List<Secret>(), taken = secrets_taken(house, mysteries, ways)
  for at, way in reverse ways {
    invariant kept.count(secret => secret.way.kind is :star_door)
      <= ways[at..].count(each => each.kind is :star_door)

    others = open.filter(other => other != way)
    if reroute(house, mysteries, others, way, edit taken) is some(cause) {
      kept.push(Secret { way, cause })
    } else {
      open = others
    }
  }

  kept.reversed()
}

// The secret ways on each mystery's route.
fn secrets_taken(house: Household, mysteries: [Sources], ways: [Way]) -> List<List<Way>> {
  whole = atlas_with(house, ways)
  mysteries.map(mystery => {
    secrets_on_route(house, whole, ways, mystery) else panic("the ways explain every mystery")
  })
}

// Finds new routes for the mysteries that have taken `closed`, and returns the entry of the first
// for which there's none.
fn reroute(
  house: Household,
  mysteries: [Sources],
  others: [Way],
  closed: Way,
  edit taken: List<List<Way>>,
) -> Size? {
  atlas = atlas_with(house, others)
  for at, mystery in mysteries {
    if not taken[at].has(closed) { continue }
    taken[at] = secrets_on_route(house, atlas, others, mystery) else return mystery.entry
  }

  none
}

fn secrets_on_route(house: Household, atlas: Atlas, ways: [Way], mystery: Sources) -> List<Way>? {
  arrival = try mystery.find_arrival(house, atlas)
  arrival.route.filter(step => step >= house.doors.size).map(step => ways[step - house.doors.size])
}
