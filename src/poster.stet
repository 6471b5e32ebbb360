// Puts the poster together. A crowded house gets a larger poster, and not smaller lettering.
import ./boasts
import ./cutaway
import ./household { Household }
import ./inks
import ./interiors
import ./marquee
import ./shapes { Rect, point, rect }
import ./sheet { Sheet }
import ./theory { Theory }

// Ornaments are drawn to suit a house this wide, and enlarged for a wider one.
const usual_house_width = 1230

// `rooms` says where each place ended up.
pub data Poster { page: Rect, art: Sheet, rooms: List<Rect> }

pub fn compose(house: Household, theory: Theory) -> Poster {
  layout = interiors.arrange(house, theory)
  bounds = layout.plan.bounds()
  scale = max(100, (bounds.width * 100).ceil_div(usual_house_width))
  width = marquee.width * scale / 100
  cries = boasts.choose(house, theory)
  (heading, heading_height) = marquee.draw(house, if theory.has_star() { cries[0] } else { none })
  corner = point((width - bounds.width) / 2, (heading_height + 270) * scale / 100)
  page = rect(0, 0, width, corner.y + bounds.height + 100)

  var art = Sheet()
  art.block(page, inks.navy)
  art.paste(cutaway.draw(house, theory, layout, scale), corner)
  art.paste(heading, point(0, 0), scale)
  rooms = layout.plan.rooms.map(box => Rect { ..box, x: box.x + corner.x, y: box.y + corner.y })
  Poster { page, art, rooms }
}

pub fn Poster.svg(self) -> Text {
  @art.svg(@page.width, @page.height, "The Room That Makes Toast")
}
