// The big top around the house. It's drawn at the marquee's width, and enlarged along with it.
import ./inks
import ./lettering { Style }
import ./marquee { width }
import ./piece { Piece }
import ./shapes { Point, Rect, point, rect }
import ./trails

const border = 44
const rosette_radius = 38

// How far the frame reaches into the page at its corners.
pub const frame_corner = 2 * rosette_radius

pub const sky_height = 300

// The sky begins at `sky`, and the house stands on `ground`. `star` is the middle of the extra
// room.
pub data Stage { sky: Int, ground: Int, chimney: Point, star: Point? }

// The ring is deeper when it has to hold the star's empty pedestal.
fn Stage.curb(self) -> Int {
  @ground + if @star is none { 130 } else { 30 }
}

pub fn Stage.bottom(self) -> Int { @curb() + 78 }

pub fn Stage.backdrop(self) -> Piece {
  var art = Piece()
  center = @star else point(width / 2, (@sky + sky_height + @ground) / 2)
  art.block(rect(0, 0, width, @bottom()), inks.navy)
  reach = F64(width + @ground)
  var rays = ""
  for ray in 0..24 {
    edges = [-3.75, 3.75].map(side => {
      angle = (F64(ray * 15) + side).to_radians()
      (x, y) = (F64(center.x) + reach * angle.cos(), F64(center.y) + reach * angle.sin())
      "{x.to_fixed(0)} {y.to_fixed(0)}"
    })

    rays.add("M{center}L{edges[0]} {edges[1]}z")
  }

  art.draw("""
    <path d="{rays}" fill="{inks.teal}" opacity=".45"/>
    """)
  art.disc(center, 1150, "url(#glow)")
  art.stamp(:toast_moon, point(1190, @sky + 150))
  for (x, y, percent) in [
    (1040, 70, 150),
    (1320, 250, 110),
    (930, 40, 90),
    (1305, 70, 80),
    (560, 50, 120),
    (200, 250, 130),
    (420, 40, 70),
  ] {
    art.stamp(:star, point(x, @sky + y), percent)
  }

  // The smoke leaves by the chimney, and turns into the aerialist.
  hands = point(250, @sky + 88)
  art.stamp(:aerialist, hands)
  trails.draw(
    edit art,
    [
      @chimney,
      @chimney.moved(14, -50),
      point((@chimney.x + 820) / 2, @sky + 52),
      point(730, @sky + 44),
      point(655, @sky + 92),
      point(600, @sky + 146),
      hands.moved(270, 76),
    ],
    26,
  )

  art.block(rect(0, @ground - 50, width, @curb() - @ground + 60), "#c99548", outline: 4)
  art
}

pub fn Stage.foreground(self) -> Piece {
  var art = Piece()
  target = @star else point(width / 2, @curb() - 50)
  for x in [150, width - 150] { draw_spotlight(edit art, point(x, @sky + 80), target) }
  if @star is none { art.stamp(:pedestal, point(width / 2, @curb() - 26)) }
  for side in [-1, 1] { @draw_curtain(edit art, side) }
  for at in 0..7 { art.stamp(:swag, point(147 + at * 201, border - 4)) }
  for at in 1..7 { art.stamp(:tassel, point(46 + at * 201, border + 12)) }

  curb = rect(0, @curb(), width, 78)
  art.block(curb, inks.red, outline: 4)
  art.stroke("M0 {curb.y + 8}H{width}M0 {curb.bottom() - 8}H{width}", inks.gold, 4)
  style = Style { size: 42, ink: inks.white, face: :shaded }
  art.write(lettering.set(:patter, "NOBODY WAS MAKING TOAST!", style, 0, curb.y + 12, width))
  for x in [110, 200, 290] {
    for each in [x, width - x] { art.stamp(:star, point(each, curb.center().y), 200) }
  }

  art
}

fn draw_spotlight(edit art: Piece, lamp: Point, target: Point) {
  (across, down) = (F64(target.x - lamp.x), F64(target.y - lamp.y))
  (degrees, length) = (down.atan2(across).to_degrees().to_fixed(1), across.hypot(down).to_fixed(0))
  art.draw("""
    <g transform="translate({lamp.x} {lamp.y}) rotate({degrees})"><path d="M0-26L{length}-130a130 130 0 0 1 0 260L0 26z" fill="url(#lamplight)"/><use href="#spotlight"/></g>
    """)
}

// `side` is -1 for the left curtain, and 1 for the right.
fn Stage.draw_curtain(self, edit art: Piece, side: Int) {
  edge = width / 2 + side * width / 2
  tie = (@sky + sky_height + @ground) / 2
  art.shape(
    "M{edge} 0h{-side * 128}C{edge - side * 128} {tie * 2 / 3} {edge - side * 122} {tie - 90} {edge - side * 78} {tie}"
      + "Q{edge - side * 116} {tie + 80} {edge - side * 122} {@curb()}H{edge}z",
    "url(#velvet)",
    outline: 4,
  )

  art.stroke("M{edge} {tie - 26}L{edge - side * 78} {tie}", inks.gold, 12)
  art.stamp(:tassel, point(edge - side * 78, tie), 130)
}

// The border of the whole poster.
pub fn frame(height: Int) -> Piece {
  var art = Piece()
  box = rect(0, 0, width, height).grown(-border / 2, -border / 2)
  for (ink, thickness) in [
    (inks.black, border + 6),
    (inks.gold, border),
    (inks.wine, border - 12),
  ] {
    art.stroke("M{box.x} {box.y}H{box.right()}V{box.bottom()}H{box.x}z", ink, thickness)
  }

  art.bulbs(box, 14)
  for x in [rosette_radius, width - rosette_radius] {
    for y in [rosette_radius, height - rosette_radius] { art.stamp(:rosette, point(x, y)) }
  }

  art
}
