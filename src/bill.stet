// The playbill below the picture: more boasts, the supporting acts and the whole log.
import ./boasts { Act, Boast }
import ./furnishings
import ./household { Household }
import ./inks
import ./lettering { Style, line_height }
import ./piece { Piece }
import ./shapes { Rect, point, rect }
import ./story
import ./theory { Theory }

const gap = 24
const column_width = 436
const act_width = 250

const epithets: List<Text> = [
  "The Human Nostril",
  "Sniffs Without a Net",
  "Tamer of Wild Odors",
  "The Nasal Marvel",
  "Olfactory Equilibrist",
  "The Crumb Diviner",
  "Daredevil Inhaler",
  "The Living Toast Alarm",
  "Envy of Bloodhounds",
]

// The bill is written from the top down. `y` is how far it has got.
type Bill { art: Piece, width: Int, y: Int = 0 }

// A piece that's kept whole when the running order is dealt into columns.
data Item { art: Piece, height: Int }

// The width at which the bill is no taller than it's wide, or thereabouts.
pub fn best_width(house: Household, theory: Theory) -> Int {
  items = house.log.size + theory.causes.size + 2 * house.witnesses.size
  max(3, (items / 4).isqrt()) * (column_width + gap)
}

// Returns the bill and its height.
pub fn draw(house: Household, theory: Theory, cries: [Boast], width: Int) -> (Piece, Int) {
  var bill = Bill { art: Piece(), width }
  if house.log.is_empty() {
    bill.heading("NOBODY SMELLED A THING")
  } else {
    bill.boast(cries)
    bill.heading("SUPPORTED BY")
    bill.present(house, boasts.supporting_acts(house))
    bill.heading("ORDER OF PERFORMANCE")
    bill.caption("Follow the smoke through the numbered hoops.")
    bill.deal(List.filled_by(house.log.size, entry => entry_item(house, theory, entry)))
  }

  if theory.has_star() {
    bill.heading("NEVER BEFORE SUSPECTED")
    bill.caption("Pictured above in purple and gold.")
    bill.deal(List.filled_by(theory.causes.size, at => discovery_item(house, theory, at)))
  }

  (bill.art, bill.y)
}

fn Bill.heading(edit self, text: Str) {
  label = lettering.set(:patter, text, Style { size: 38, ink: inks.red }, 0, @y + 6, @width)
  y = label.box.center().y
  reach = label.box.x - 190
  for x in [0, @width - reach] {
    @art.stroke("M{x} {y - 4}h{reach}", inks.navy, 4)
    @art.stroke("M{x} {y + 4}h{reach}", inks.red, 2)
  }

  @art.stamp(:flourish, point(label.box.right() + 16, y), fill: inks.teal)
  @art.stamp(:flourish, point(label.box.x - 16, y), fill: inks.teal, is_mirrored: true)
  @y = @art.write(label) + gap
}

// A line that goes just below a heading.
fn Bill.caption(edit self, text: Str) {
  style = Style { size: 22, ink: inks.teal, face: :italic }
  @y = @art.write(lettering.set(:patter, text, style, 0, @y - 6, @width)) + 16
}

// Side by side, each in its own cartouche.
fn Bill.boast(edit self, cries: [Boast]) {
  if cries.is_empty() { return }
  width = (@width + gap) / cries.size - gap
  size = (width / 14).clamp(30, 52)
  var panels = List<Item>()
  for boast in cries {
    var art = Piece()
    style = Style { size, ink: "#ffdf7a", face: :shaded }
    y = art.write(lettering.set(:boast, boast.cry, style, 26, 0, width - 52))
    small = Style { size: max(20, size / 2), ink: inks.white, face: :italic }
    height = art.write(lettering.set(:fine_print, boast.fine_print, small, 26, y + 8, width - 52))
    panels.push(Item { art, height })
  }

  height = (panels.map(panel => panel.height).max() else panic("there's a boast")) + 52
  for at, panel in panels {
    box = rect(at * (width + gap), @y, width, height)
    @art.shape(notched(box), [inks.teal, inks.wine, inks.navy, inks.plum][at % 4], outline: 4)
    @art.stroke(notched(box.grown(-9, -9)), inks.gold, 3)
    @art.paste(panel.art, point(box.x, @y + (height - panel.height) / 2))
  }

  @y += height + gap
}

// A rectangle with a bite out of each corner.
fn notched(box: Rect) -> Text {
  bite = "a20 20 0 0 0"
  "M{box.x + 20} {box.y}H{box.right() - 20}{bite} 20 20V{box.bottom() - 20}{bite} -20 20"
    + "H{box.x + 20}{bite} -20 -20V{box.y + 20}{bite} 20 -20z"
}

fn Bill.present(edit self, house: Household, acts: [Act]) {
  per_row = acts.size.ceil_div(acts.size.ceil_div(@width / act_width))
  width = min(@width / per_row, column_width)
  for row in acts.chunks(per_row) {
    left = (@width - row.size * width) / 2
    var tallest = 0
    for at, act in row {
      item = act_item(house, act, width)
      @art.paste(item.art, point(left + at * width, @y))
      tallest = max(tallest, item.height)
    }

    @y += tallest + gap
  }
}

fn act_item(house: Household, act: Act, width: Int) -> Item {
  var art = Piece()
  art.stamp(
    :medallion,
    point(width / 2, 78),
    fill: if act.witness % 2 == 0 { inks.teal } else { inks.navy },
  )
  furnishings.draw_witness(edit art, act.witness, point(width / 2, 140), 118, false)

  (name, text_width) = (house.witnesses[act.witness], width - 16)
  style = Style { size: lettering.size_to_fit(name, text_width, 23, 32), ink: inks.wine }
  var y = art.write(lettering.set(:act, name, style, 8, 196 - line_height(style.size), text_width))
  epithet = epithets[act.witness % epithets.size]
  y = art.write(
    lettering.set(
      :patter,
      epithet,
      Style { size: 20, ink: inks.teal, face: :italic },
      8,
      y,
      text_width,
    )
  )
  height = art.write(lettering.set(:credit, act.credit, Style { size: 20 }, 8, y + 4, text_width))
  Item { art, height }
}

// Deals the items into columns of about the same height, down one and then the next.
fn Bill.deal(edit self, items: [Item]) {
  most = (@width + gap) / (column_width + gap)
  columns = items.size.ceil_div(items.size.ceil_div(most))
  (step, total) = ((@width + gap) / most, items.sum(item => item.height + 12))
  left = (@width + gap - columns * step) / 2
  var heights = List.filled(columns, 0), dealt = 0, column = 0
  for item in items {
    is_full = (dealt + item.height / 2) * columns > total * (column + 1)
    if is_full and heights[column] > 0 { column += 1 }
    @art.paste(item.art, point(left + column * step, @y + heights[column]))
    heights[column] += item.height + 12
    dealt += item.height + 12
  }

  @y += (heights.max() else panic("there's a column")) + 12
}

fn entry_item(house: Household, theory: Theory, entry: Size) -> Item {
  var art = Piece(), y = 0
  if story.day_heading(house, theory, entry) is some(day) {
    art.block(rect(0, 0, column_width, 32), inks.navy, corner: 4)
    y = art.write(
      lettering.set(:patter, day, Style { size: 21, ink: inks.cream }, 0, 3, column_width)
    ) + 14
  }

  is_mystery = theory.is_mystery(entry)
  badge = rect(0, y, lettering.width_of("{house.log.size}", 22) + 16, 34)
  art.block(badge, if is_mystery { inks.plum } else { inks.red }, corner: 17)
  art.write(
    lettering.set(
      :number,
      "{entry + 1}",
      Style { size: 22, ink: inks.white },
      0,
      y + 3,
      badge.width,
    )
  )

  (left, width) = (badge.width + 10, column_width - badge.width - 10)
  style = Style { size: 20, is_centered: false }
  sighting = lettering.with_names_apart(story.sighting(house, entry))
  y = art.write(lettering.set(:entry, sighting, style, left, y, width))
  aside = Style { ..style, ink: if is_mystery { inks.violet } else { inks.timber }, face: :italic }
  arrival = lettering.with_names_apart(story.arrival(house, theory, entry))
  height = art.write(lettering.set(:patter, arrival, aside, left, y, width))
  Item { art, height }
}

fn discovery_item(house: Household, theory: Theory, at: Size) -> Item {
  var art = Piece()
  (name, reason) = story.invention(house, theory, at)
  art.stamp(:secret_door, point(18, 24), 50)
  style = Style { size: 20, ink: inks.violet, is_centered: false }
  y = art.write(lettering.set(:discovery, name, style, 46, 0, column_width - 46))
  aside = Style { ..style, ink: inks.timber, face: :italic }
  height = art.write(lettering.set(:patter, reason, aside, 46, y, column_width - 46))
  Item { art, height }
}
