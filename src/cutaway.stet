// Draws the house, with its front taken off.
import ./doorways
import ./furnishings
import ./household { Household }
import ./inks
import ./interiors { Interior, Layout }
import ./lettering { Style }
import ./piece { Piece }
import ./plan { Plan, wall }
import ./shapes { Point, Rect, box_around, point, rect }
import ./smoke
import ./theory { Theory }

const wallpapers: List<Text> = [
  "#b06a24", "#3f7a5a", "#a8473f", "#3a6a90", "#77782c", "#85547c", "#227370",
]

// The roof rises above the origin. `scale` is the enlargement of the poster's ornaments.
pub fn draw(house: Household, theory: Theory, layout: Layout, scale: Int) -> Piece {
  var art = Piece()
  draw_shell(edit art, layout.plan, scale)
  for room, interior in layout.interiors { hang_wallpaper(edit art, room, interior.box) }
  witnesses = furnishings.witnesses_on_show(house, layout)
  furnishings.draw_furniture(edit art, house, layout, witnesses)
  star = layout.plan.star.map(place => layout.plan.rooms[place])
  if star is some(box) { light_star(edit art, box) }
  openings = doorways.locate(theory, layout)
  flight = smoke.fly(house, theory, layout, openings)
  if theory.smell is :spreading { flight.draw_haze(edit art, layout) }
  doorways.draw(edit art, theory, layout.plan, openings)
  flight.draw(edit art, layout)

  // These go in front of the smoke.
  furnishings.draw_witnesses(edit art, layout, witnesses)
  if star is some(box) { furnish_star(edit art, box) }
  for interior in layout.interiors { label_room(edit art, interior, layout.radius) }
  art
}

fn chimney_foot(plan: Plan) -> Point {
  top = plan.tiers[0].outline
  point(top.center().x + top.width / 4, 0)
}

pub fn chimney_top(plan: Plan, scale: Int) -> Point {
  chimney_foot(plan).moved(-13 * scale / 100, -124 * scale / 100)
}

fn draw_shell(edit art: Piece, plan: Plan, scale: Int) {
  top = plan.tiers[0].outline
  (middle, rise, eaves) = (top.center().x, 150 * scale / 100, 26 * scale / 100)
  art.stamp(:chimney, chimney_foot(plan), scale)
  art.stamp(:pennant, point(middle, -rise), scale)

  // The roof sweeps up like a big top's.
  art.shape(
    "M{top.x - eaves} 2Q{middle - top.width / 5} {-rise / 3} {middle} {-rise}"
      + "Q{middle + top.width / 5} {-rise / 3} {top.right() + eaves} 2z",
    "url(#tiles)",
    outline: 4,
  )

  art.stamp(:round_window, point(middle, -rise / 3), scale)
  for at, tier in plan.tiers {
    box = tier.outline
    if at > 0 and plan.tiers[at - 1].outline.x > box.x {
      above = plan.tiers[at - 1].outline
      ridge = box.y - min(above.height * 2 / 3, (above.x - box.x) * 2 / 3)
      for (eave, side) in [(box.x - eaves, above.x), (box.right() + eaves, above.right())] {
        art.shape(
          "M{eave} {box.y + 2}Q{(eave + 2 * side) / 3} {(2 * box.y + ridge) / 3} {side} {ridge}V{box.y + 2}z",
          "url(#tiles)",
          outline: 4,
        )
      }
    }

    art.block(box, if tier.is_underground { "url(#stones)" } else { "url(#bricks)" }, outline: 4)
    art.block(rect(box.x - 8, box.y, box.width + 16, wall), inks.timber, outline: 3)
    (first, last) = (plan.rooms[tier.places[0]], plan.rooms[tier.places[tier.places.size - 1]])
    gild(edit art, rect(box.x, first.y, first.x - box.x, first.height))
    gild(edit art, rect(last.right(), last.y, box.right() - last.right(), last.height))
  }
}

// An ornament for a wide stretch of blank masonry.
fn gild(edit art: Piece, blank: Rect) {
  if blank.width < 200 { return }
  percent = min(blank.width / 5, 130)
  for side in [-1, 1] {
    art.stamp(
      :flourish,
      blank.center().moved(side * 36 * percent / 100, 0),
      percent,
      is_mirrored: side < 0,
    )
  }

  art.stamp(:rosette, blank.center(), percent * 5 / 4)
}

fn hang_wallpaper(edit art: Piece, room: Size, box: Rect) {
  art.block(box, wallpapers[room % wallpapers.size])
  art.block(box, "url(#wallpaper-{room % 3})", outline: 3)
  art.draw("""
    <rect x="{box.x}" y="{box.bottom() - 44}" width="{box.width}" height="44" fill="{inks.black}" opacity=".25"/>
    """)
  art.block(rect(box.x, box.bottom() - 10, box.width, 10), "#c99a5b", outline: 2)
}

fn light_star(edit art: Piece, box: Rect) {
  (middle, floor) = (box.center().x, box.bottom() - box.width / 10)
  art.block(box.grown(wall - 3, wall - 3), inks.gold, outline: 4, corner: 8)
  art.bulbs(box.grown(wall / 2 - 1, wall / 2 - 1), 10)
  art.block(box, "#2a1033", outline: 3)
  pool = box.width * 44 / 100
  art.shape("M{middle - 22} {box.y + 2}h44L{middle + pool} {floor}H{middle - pool}z", "url(#beam)")
  art.draw("""
    <ellipse cx="{middle}" cy="{floor}" rx="{pool}" ry="{box.width / 13}" fill="#ffe9a3"/>
    """)
}

fn furnish_star(edit art: Piece, box: Rect) {
  percent = box.width * 100 / 320
  art.stamp(
    :chair_and_plate,
    point(box.center().x - percent / 10, box.bottom() - box.width / 10),
    percent,
  )

  style = Style { size: 26 * percent / 100, ink: inks.white }
  name = lettering.set(:patter, "THE EXTRA ROOM", style, box.x, box.y + 10, box.width)
  art.block(name.box.grown(14, 6), inks.red, outline: 3, corner: 8)
  art.write(name)
}

fn label_room(edit art: Piece, interior: Interior, radius: Int) {
  art.block(interior.name_panel(), inks.cream, outline: 3, corner: 7)
  art.write(interior.nameplate)
  for hanging in interior.hangings {
    if hanging.token is :hoop(_) {
      art.disc(hanging.center, radius, inks.gold, outline: 3)
      art.draw("""
        <circle cx="{hanging.center.x}" cy="{hanging.center.y}" r="{radius - 4}" fill="none" stroke="{inks.red}" stroke-width="5" stroke-dasharray="6" stroke-linecap="butt"/>
        """)
      art.disc(hanging.center, radius - 7, inks.white)
    } else {
      square = box_around(hanging.center, radius - 3, radius - 3)
      art.block(square, inks.gold, outline: 3, corner: 5)
      art.block(square.grown(-4, -4), inks.plum, corner: 3)
    }

    art.write(hanging.label)
  }
}
