// Stands the witnesses in the rooms where they smelled it, among furniture that suits each name.
import ./drawings { Drawing }
import ./household { Household }
import ./interiors { Interior, Layout }
import ./kinds { Kind }
import ./piece { Piece }
import ./shapes { Point, box_around, point }

const hats: List<Drawing> = [:top_hat, :nightcap, :plume, :bowler, :cone, :bonnet, :crown]
const coats: List<Text> = ["#d2452c", "#2f8fc0", "#f0b838", "#9b4fb0", "#48a868", "#ee8f9c"]
const complexions: List<Text> = ["#f6cfa6", "#c98d5e", "#f9dcc0", "#96603c", "#e5b183"]

table furniture(kind: Kind) -> [Drawing; 3] {
  :cellar   => [:barrels, :jars, :trunk]
  :boiler   => [:boiler, :barrels, :washtub]
  :attic    => [:trunk, :rocking_horse, :lamp]
  :nursery  => [:rocking_horse, :bed, :trunk]
  :bathroom => [:bath, :fern, :washtub]
  :bedroom  => [:bed, :lamp, :trunk]
  :landing  => [:fern, :clock, :lamp]
  :kitchen  => [:stove, :jars, :dining_table]
  :pantry   => [:jars, :washtub, :barrels]
  :dining   => [:dining_table, :clock, :fern]
  :garden   => [:fern, :fern, :armchair]
  :hall     => [:clock, :fern, :lamp]
  :parlor   => [:armchair, :lamp, :piano]
  :laundry  => [:washtub, :boiler, :trunk]
  :study    => [:bookcase, :armchair, :lamp]
  :music    => [:piano, :lamp, :fern]
  :lookout  => [:telescope, :bookcase, :armchair]
  :other    => [:lamp, :armchair, :fern]
}

// A witness wears the same costume everywhere on the poster.
pub fn draw_witness(edit art: Piece, witness: Size, feet: Point, percent: Int, faces_left: Bool) {
  art.stamp(:body, feet, percent, coats[witness % coats.size], faces_left)
  art.stamp(:head, feet, percent, complexions[witness % complexions.size], faces_left)
  art.stamp(hats[witness % hats.size], feet, percent, is_mirrored: faces_left)
}

// Spots on the floor, from the middle outward, which keep clear of the doors.
fn floor_spots(interior: Interior) -> List<Point> {
  box = interior.box
  (left, width) = (box.x + 24, box.width - 48)
  count = max(2, width / 90)
  List
    .filled_by(count, at => point(left + width * (2 * at + 1) / (2 * count), box.bottom() - 7))
    .sorted_by(spot => (spot.x - box.center().x).abs())
}

// For each room, as many of its witnesses as leave a spot for some furniture.
pub fn witnesses_on_show(house: Household, layout: Layout) -> List<List<Size>> {
  var shown = List.filled(house.rooms.size, List<Size>())
  capacity = layout.interiors.map(interior => floor_spots(interior).size - 1)
  for sighting in house.log {
    edit here = shown[sighting.room]
    if here.size < capacity[sighting.room] { here.push_unique(sighting.witness) }
  }

  shown
}

pub fn draw_furniture(edit art: Piece, house: Household, layout: Layout, shown: [List<Size>]) {
  for room, interior in layout.interiors {
    suite = furniture(kinds.kind_of(house.room_name(room)))
    for at, spot in floor_spots(interior)[shown[room].size..] {
      art.stamp(suite[at % suite.size], spot, is_mirrored: spot.x > interior.box.center().x)
    }

    is_underground = layout.plan.tiers[layout.plan.tier_of[room]].is_underground
    if not is_underground { hang_decorations(edit art, interior, layout.radius) }
  }
}

// A window and a picture, where the wall is bare.
fn hang_decorations(edit art: Piece, interior: Interior, radius: Int) {
  box = interior.box
  y = box.bottom() - 160

  // A decoration keeps a pixel away from each end of the name's panel. It needn't, but without that
  // gap some posters would gain a window or a picture.
  panel = interior.name_panel().grown(1, 0)
  for (drawing, x) in [
    (Drawing.window, box.x + box.width / 5),
    (Drawing.picture, box.right() - box.width / 5),
  ] {
    space = box_around(point(x, y), 32, 38)
    is_bare = not space.overlaps(panel)
      and not interior.hangings.any(each => space.overlaps(box_around(each.center, radius, radius)))
    if is_bare { art.stamp(drawing, point(x, y)) }
  }
}

pub fn draw_witnesses(edit art: Piece, layout: Layout, shown: [List<Size>]) {
  for room, interior in layout.interiors {
    spots = floor_spots(interior)
    for at, witness in shown[room] {
      draw_witness(edit art, witness, spots[at], 100, spots[at].x > interior.box.center().x)
    }
  }
}
