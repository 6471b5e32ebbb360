// The top of the poster: the title, and a banner with the best boast or the management's regrets.
import markup
import ./boasts { Boast }
import ./drawings { Drawing }
import ./household { Household }
import ./inks
import ./lettering { Style }
import ./performances { Smell }
import ./piece { Piece }
import ./shapes { point, rect }

pub const width = 1500

const middle = width / 2

// The title has its own Tuscan capitals, which are 100 tall.
table Letter | drawing: Drawing | advance: Int {
  a          | :letter_a        | 106
  e          | :letter_e        | 94
  h          | :letter_h        | 106
  k          | :letter_k        | 106
  m          | :letter_m        | 134
  o          | :letter_o        | 101
  r          | :letter_r        | 104
  s          | :letter_s        | 90
  t          | :letter_t        | 100
}

const space = 38

// With no `headline`, the star is absent. Returns the marquee and its height.
pub fn draw(house: Household, smell: Smell, headline: Boast?) -> (Piece, Int) {
  var art = Piece()
  host = "{house.name else "This Very House"} presents"
  size = lettering.size_to_fit(host, 860, 26, 38)
  presents =
    lettering.set(:patter, host, Style { size, ink: inks.cream, face: :italic }, 320, 128, 860)
  art.stamp(:flourish, point(presents.box.right() + 22, presents.box.center().y), 80)
  art.stamp(:flourish, point(presents.box.x - 22, presents.box.center().y), 80, is_mirrored: true)
  top = art.write(presents)

  draw_title_line(edit art, "the room that", top + 118, 88, 3000)
  draw_title_line(edit art, "makes toast", top + 276, 112, 2400)
  var bottom = if headline is some(boast) {
    draw_banner(edit art, boast, top + 366)
  } else {
    draw_regrets(edit art, top + 376)
  }

  if smell is :spreading { bottom = draw_warning(edit art, bottom + 14) }
  (art, bottom)
}

// Tells this poster from the wisp's.
fn draw_warning(edit art: Piece, top: Int) -> Int {
  text = "No Mere Wisp! This Smell Spreads, and Lingers!"
  label = lettering.set(:patter, text, Style { size: 32, ink: inks.wine }, 270, top + 8, 960)
  box = rect(250, top, 1000, label.box.height + 16)
  art.block(box, inks.gold, outline: 4, corner: 8)
  art.write(label)
  box.bottom()
}

// Sets the words on an arch of this radius, whose crown is at `baseline`.
fn draw_title_line(edit art: Piece, words: Str, baseline: Int, percent: Int, radius: Int) {
  letters = words.char_list().map(c => Letter.from_name("{c}"))
  var x = -letters.sum(letter => letter?.advance else space) / 2 - 2, line = List<Html>()
  for each in letters {
    advance = each?.advance else space
    if each is some(letter) {
      degrees = (F64(x + advance / 2) / F64(radius)).to_degrees().to_fixed(2)
      line.push("""
        <use href="#{letter.drawing}" transform="rotate({degrees} 0 {radius}) translate({-advance / 2} 0)"/>
        """)
    }

    x += advance
  }

  // From the back: a shadow, the letters' red sides, an outline and their faces.
  layers: List<(Int, Text, Int)> = [
    (9, inks.black, 12),
    (8, inks.red, 6),
    (5, inks.red, 6),
    (2, inks.red, 6),
    (0, inks.black, 6),
    (0, "url(#toasted)", 0),
  ]

  for (depth, ink, outline) in layers {
    art.draw("""
      <g transform="translate({middle} {baseline}) scale({F64(percent) / 100.0}) translate({depth} {depth})" fill="{ink}" stroke="{ink}" stroke-width="{outline}">{line}</g>
      """)
  }
}

fn draw_banner(edit art: Piece, boast: Boast, top: Int) -> Int {
  size = lettering.size_to_fit(boast.cry, 1090, 42, 58)
  cry = lettering.set(
    :boast,
    boast.cry,
    Style { size, ink: inks.white, face: :shaded },
    205,
    top + 14,
    1090,
  )
  style = Style { size: 23, ink: "#ffdf7a", face: :italic }
  fine_print = lettering.set(:fine_print, boast.fine_print, style, 205, cry.box.bottom() + 6, 1090)
  box = rect(175, top, 1150, fine_print.box.bottom() + 20 - top)
  art.stamp(:ribbon_end, point(box.right(), box.bottom() - 40))
  art.stamp(:ribbon_end, point(box.x, box.bottom() - 40), is_mirrored: true)
  art.block(box, inks.red, outline: 4)
  art.stroke(
    "M{box.x + 8} {box.y + 8}H{box.right() - 8}M{box.x + 8} {box.bottom() - 8}H{box.right() - 8}",
    inks.gold,
    3,
  )
  art.write(cry)
  art.write(fine_print)
  box.bottom()
}

// A notice, tacked on where the boast would have been.
fn draw_regrets(edit art: Piece, top: Int) -> Int {
  var y = top + 20
  for (text, style) in [
    ("The Management Regrets That", Style { size: 32, face: :italic }),
    ("THE STAR IS ABSENT", Style { size: 78, ink: inks.red }),
    ("The known doors explain everything. No money returned.", Style { size: 26 }),
  ] {
    y = art.write(lettering.set(:patter, text, style, 220, y, 1060))
  }

  art.shape("M196 {top + 12}L1316 {top}L1312 {y + 28}L202 {y + 42}z", inks.black)
  art.shape("M186 {top + 4}L1308 {top - 8}L1304 {y + 18}L192 {y + 32}z", inks.white, outline: 3)
  for tack in [
    point(208, top + 24),
    point(1286, top + 12),
    point(212, y + 10),
    point(1284, y - 2),
  ] {
    art.disc(tack, 8, inks.gold, outline: 3)
  }

  y + 32
}
