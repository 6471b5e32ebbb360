// The paper that a poster is printed on, and where the poster goes on it.
import ./lettering { FontSize }
import ./shapes { Rect }

const shortest_side = 100

// In millimeters.
pub type Side = Int where shortest_side <= it <= 5000

pub data Paper { width: Side, height: Side }

pub Paper is Shown {
  fn text(self) -> Text { "{@width}x{@height}" }
}

pub Paper is FromText {
  misfit = "must be A0, A1 or WIDTHxHEIGHT in whole millimeters, each from 100 to 5000"

  fn read(text: Str) -> Paper? {
    size = text.lower_ascii()
    if size == "a0" { return Paper { width: 841, height: 1189 } }
    if size == "a1" { return Paper { width: 594, height: 841 } }
    (width, height) = size.cut('x')
    Paper { width: try read_side(width), height: try read_side(try height) }
  }
}

fn read_side(digits: Str) -> Side? { Side.of(try digits.parse_digits(10)) }

// Lengths on the paper are in nanometers, so that rounding can't be seen even on a huge poster.
const mm = 1_000_000
const margin = 10 * mm

// About 6 points. Any smaller lettering would be tiny, which NOTES.md rules out.
const smallest_print = 2 * mm

// The poster's corner is at `left` and `top`, and each of its pixels is a square of side `pixel`.
pub data Fit { paper: Paper, left: Int, top: Int, pixel: Int }

// How far the page is from the paper's right edge, and from its foot.
spec fn Fit.right(self, page: Rect) -> Int {
  @paper.width * 1_000_000 - @left - page.width * @pixel
}

spec fn Fit.bottom(self, page: Rect) -> Int {
  @paper.height * 1_000_000 - @top - page.height * @pixel
}

pub spec fn Fit.narrowest_margin(self, page: Rect) -> Int {
  min(min(@left, @right(page)), min(@top, @bottom(page)))
}

// Whether the page and margins of 10 mm would go on a sheet of this size, at this scale.
spec fn has_room(width: Int, height: Int, page: Rect, pixel: Int) -> Bool {
  page.width * pixel <= (width - 20) * 1_000_000
    and page.height * pixel <= (height - 20) * 1_000_000
}

// The least width and height that would do, in millimeters. They may be more than any Paper's.
pub data TooSmall { width: Int, height: Int }

pub fn TooSmall.message(self) -> Text {
  is_on_offer = Side.of(@width) is not none and Side.of(@height) is not none
  "--paper is too small: to keep its lettering to {smallest_print / mm} mm or more, "
    + "this poster needs {@width}x{@height}"
    + if is_on_offer { " or larger" } else { ", which is beyond the largest sheet" }
}

// Centers the page, as large as the margins allow. `font_size` is that of its smallest lettering.
pub fn Paper.fit(self, page: Rect, font_size: FontSize) -> Fit {
  require page.width > 0 and page.height > 0

  // The page is inside the margins of this paper, centered, and could be no larger.
  claim if succeeds {
    result.paper == self and result.narrowest_margin(page) >= 10_000_000
  }

  claim if succeeds { 0 <= result.right(page) - result.left <= 1 }
  claim if succeeds { 0 <= result.bottom(page) - result.top <= 1 }
  claim if succeeds { not has_room(@width, @height, page, result.pixel + 1) }

  // Its lettering is 2 mm or more, and the paper is only refused if no scale that fits gives that.
  claim if succeeds { font_size * result.pixel >= 2_000_000 }
  claim every scale: Int {
    if has_room(@width, @height, page, scale) and font_size * scale >= 2_000_000 { succeeds }
  }

  (width, height) = (@width * mm, @height * mm)
  pixel = min((width - 2 * margin) / page.width, (height - 2 * margin) / page.height)
  needed = smallest_print.ceil_div(font_size)
  if pixel < needed {
    fail TooSmall { width: side_for(page.width * needed), height: side_for(page.height * needed) }
  }

  Fit {
    paper: self,
    left: (width - page.width * pixel) / 2,
    top: (height - page.height * pixel) / 2,
    pixel,
  }
}

fn side_for(length: Int) -> Int { max((length + 2 * margin).ceil_div(mm), shortest_side) }

// The SVG transform from the poster's pixels to the paper's millimeters.
pub fn Fit.transform(self) -> Text {
  "translate({in_mm(@left)} {in_mm(@top)}) scale({in_mm(@pixel)})"
}

fn in_mm(length: Int) -> Text { "{length / mm}.{(length % mm).zero_pad(6)}" }
