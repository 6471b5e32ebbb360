// A piece of the poster. Its lettering is kept apart from its art and printed last, so that no art
// can cover it.
import markup
import ./drawings { Drawing }
import ./inks
import ./lettering { Label, Line, Style }
import ./paper { Fit }
import ./shapes { Point, Rect, rect }

pub type Piece { art: List<Html> = [], pub readonly labels: List<Label> = [] }

pub fn Piece.new() -> Piece { Piece {} }

pub fn Piece.draw(edit self, take art: Html) { @art.push(art) }

// Returns the bottom of the label.
pub fn Piece.write(edit self, take label: Label) -> ignorable Int {
  bottom = label.box.bottom()
  @labels.push(label)
  bottom
}

// Draws a rectangle, with a black outline if `outline` isn't 0.
pub fn Piece.block(edit self, box: Rect, fill: Str, outline: Int = 0, corner: Int = 0) {
  @draw("""
    <rect x="{box.x}" y="{box.y}" width="{box.width}" height="{box.height}" rx="{corner}" fill="{fill}" stroke="{inks.black}" stroke-width="{outline}"/>
    """)
}

pub fn Piece.disc(edit self, center: Point, radius: Int, fill: Str, outline: Int = 0) {
  @draw("""
    <circle cx="{center.x}" cy="{center.y}" r="{radius}" fill="{fill}" stroke="{inks.black}" stroke-width="{outline}"/>
    """)
}

pub fn Piece.shape(edit self, path: Str, fill: Str, outline: Int = 0) {
  @draw("""
    <path d="{path}" fill="{fill}" stroke="{inks.black}" stroke-width="{outline}"/>
    """)
}

pub fn Piece.stroke(edit self, path: Str, ink: Str, width: Int, dashes: Str = "none") {
  @draw("""
    <path d="{path}" fill="none" stroke="{ink}" stroke-width="{width}" stroke-dasharray="{dashes}"/>
    """)
}

// `fill` colors the parts of the drawing that have no color of their own.
pub fn Piece.stamp(
  edit self,
  drawing: Drawing,
  at: Point,
  percent: Int = 100,
  fill: Str = inks.gold,
  is_mirrored: Bool = false,
) {
  scale = F64(percent) / 100.0
  across = if is_mirrored { -scale } else { scale }
  @draw("""
    <use href="#{drawing}" fill="{fill}" transform="translate({at.x} {at.y}) scale({across} {scale})"/>
    """)
}

// A row of bulbs around a rectangle.
pub fn Piece.bulbs(edit self, box: Rect, size: Int) {
  path = "M{box.x} {box.y}h{box.width}v{box.height}h{-box.width}z"
  @stroke(path, inks.black, size + 4, dashes: "0 {size * 5 / 2}")
  @stroke(path, "#fff3b8", size, dashes: "0 {size * 5 / 2}")
}

// Pieces may be enlarged, but never reduced, so their lettering stays legible.
pub type Enlargement = Int where it >= 100

pub fn Piece.paste(edit self, piece: Piece, at: Point, percent: Enlargement = 100) {
  scale = F64(percent) / 100.0
  @draw("""
    <g transform="translate({at.x} {at.y}) scale({scale})">{piece.art}</g>
    """)
  for label in piece.labels {
    @labels.push(Label {
      role: label.role,
      style: Style { ..label.style, size: label.style.size * percent / 100 },
      lines: label.lines.map(line => Line { ..line, box: pasted(line.box, at, percent) }),
      box: pasted(label.box, at, percent),
    })
  }
}

fn pasted(box: Rect, at: Point, percent: Int) -> Rect {
  (left, top) = (box.x * percent / 100, box.y * percent / 100)
  rect(
    at.x + left,
    at.y + top,
    box.right() * percent / 100 - left,
    box.bottom() * percent / 100 - top,
  )
}

// With a `fit`, the file measures its paper, in millimeters. Otherwise it's in pixels.
pub fn Piece.svg(self, width: Int, height: Int, title: Str, fit: Fit? = none) -> Text {
  lettering = @labels.map(label => label.svg())
  picture: Html = """
    <defs>{drawings.definitions()}<clipPath id="page"><rect width="{width}" height="{height}"/></clipPath></defs>
    <g clip-path="url(#page)">{@art}</g>
    <g font-family="'DejaVu Serif', Superclarendon, 'Bookman Old Style', Georgia, serif" font-weight="bold">
    {lettering}</g>
    """

  placed = fit else return document(width, height, "", title, picture)
  size = placed.paper
  on_paper: Html = """
    <rect width="{size.width}" height="{size.height}" fill="{inks.cream}"/>
    <g transform="{placed.transform()}">
    {picture}
    </g>
    """

  document(size.width, size.height, "mm", title, on_paper)
}

fn document(width: Int, height: Int, unit: Str, title: Str, body: Html) -> Text {
  page: Html = """
    <svg xmlns="http://www.w3.org/2000/svg" width="{width}{unit}" height="{height}{unit}" viewBox="0 0 {width} {height}" stroke-linecap="round" stroke-linejoin="round">
    <title>{title}</title>
    {body}
    </svg>

    """

  page.xml()
}
