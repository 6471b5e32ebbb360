// Puts the poster together. A crowded house gets a larger poster, and not smaller lettering.
import ./bill
import ./boasts
import ./cutaway
import ./household { Household }
import ./inks
import ./interiors
import ./marquee
import ./paper { Fit, Paper }
import ./piece { Piece }
import ./placement { has_sightings_in_place, is_in_its_room, stand_apart }
import ./promises { is_explained }
import ./shapes { Point, Rect, point, rect }
import ./stage { Stage }
import ./theory { Theory }

// Ornaments are drawn to suit a house this wide, and enlarged for a wider one.
const usual_house_width = 1230

const bill_margin = 62

// `rooms` says where each place ended up.
pub data Poster { page: Rect, art: Piece, rooms: List<Rect> }

pub fn compose(house: Household, theory: Theory) -> Poster {
  proved require every entry in 0..house.log.size { is_explained(house, theory, entry) }

  // On the finished page, each sighting's number is printed once, within the walls of its room.
  claim every entry in 0..house.log.size {
    is_in_its_room(house, entry, result.art.labels, result.rooms)
  }

  claim result.art.labels.count(label => label.role == :hoop) == house.log.size
  claim stand_apart(result.rooms)

  poster = assemble(house, theory)
  if not has_sightings_in_place(house, poster.art.labels, poster.rooms) {
    panic("a sighting is out of place")
  }

  poster
}

fn assemble(house: Household, theory: Theory) -> Poster {
  proved require every entry in 0..house.log.size { is_explained(house, theory, entry) }

  layout = interiors.arrange(house, theory)
  bounds = layout.plan.bounds()
  scale = max(100, (bounds.width * 100).ceil_div(usual_house_width))
  width = marquee.width * scale / 100

  cries = boasts.choose(house, theory)
  (heading, sky) =
    marquee.draw(house, theory.smell, if theory.has_star() { cries[0] } else { none })
  corner = point((width - bounds.width) / 2, (sky + stage.sky_height) * scale / 100)
  rooms = layout.plan.rooms.map(box => Rect { ..box, x: box.x + corner.x, y: box.y + corner.y })
  scene = Stage {
    sky,
    ground: (corner.y + bounds.height) * 100 / scale,
    chimney: unscaled(cutaway.chimney_top(layout.plan, scale).moved(corner.x, corner.y), scale),
    star: layout.plan.star.map(place => unscaled(rooms[place].center(), scale)),
  }

  // A long log is enlarged less than the picture is, and gets more columns.
  bill_corner = point(bill_margin * scale / 100, (scene.bottom() + 26) * scale / 100)
  bill_width = width - 2 * bill_corner.x
  bill_scale = max(100, bill_width * 100 / bill.best_width(house, theory))
  other_cries = if theory.has_star() { cries[1..] } else { cries[..] }
  (playbill, bill_height) = bill.draw(house, theory, other_cries, bill_width * 100 / bill_scale)

  height = (bill_corner.y + bill_height * bill_scale / 100) * 100 / scale + stage.frame_corner
  page = rect(0, 0, width, height * scale / 100)
  origin = point(0, 0)
  var art = Piece()
  art.paste(scene.backdrop(), origin, scale)
  art.paste(cutaway.draw(house, theory, layout, scale), corner)
  art.paste(scene.foreground(), origin, scale)
  art.paste(heading, origin, scale)
  fold = scene.bottom() * scale / 100
  art.block(rect(0, fold, width, page.height - fold), inks.cream)
  art.paste(playbill, bill_corner, bill_scale)
  art.paste(stage.frame(height), origin, scale)
  Poster { page, art, rooms }
}

fn unscaled(at: Point, scale: Int) -> Point { point(at.x * 100 / scale, at.y * 100 / scale) }

pub fn Poster.fit_to(self, size: Paper) -> Fit {
  // The whole page is inside the margins of the paper that was asked for, and no lettering is tiny.
  claim if succeeds {
    result.paper == size and result.narrowest_margin(@page) >= 10_000_000
  }

  claim if succeeds {
    every label in @art.labels { label.style.size * result.pixel >= 2_000_000 }
  }

  finest = @art.labels.min_by(label => label.style.size) else panic("a poster has lettering")
  size.fit(@page, finest.style.size)
}

pub fn Poster.svg(self, size: Paper? = none) -> Text {
  fit = size.map(each => @fit_to(each))
  @art.svg(@page.width, @page.height, "The Room That Makes Toast", fit)
}
