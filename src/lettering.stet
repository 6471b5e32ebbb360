// Sets text in lines. Text that's too long takes more lines, and is never shrunk below
// `smallest_size` or cut.
import markup
import unicode
import ./alphabets
import ./inks
import ./shapes { Rect, rect }

pub const smallest_size = 20

pub type FontSize = Int where it >= smallest_size

// What a label is for. It's the label's class in the SVG.
pub type Role =
  | patter
  | boast
  | fine_print
  | room
  | hoop
  | passage
  | act
  | credit
  | number
  | entry
  | discovery

pub type Face = roman | italic | shaded

pub data Style {
  size: FontSize,
  ink: Text = inks.black,
  face: Face = :roman,
  is_centered: Bool = true,
}

pub data Line { text: Text, box: Rect }

// `box` is just large enough for the lines.
pub data Label { role: Role, style: Style, lines: List<Line>, box: Rect }

// The widths of ASCII's characters from the space on, in hundredths of the size, in a broad bold
// serif. Each line is pinned to its width, so that it takes the same space in any font.
const ascii_widths: List<Int> = [
  35, 44, 52, 84, 70, 95, 90, 31, 47, 47, 52, 84, 35, 42, 35, 37, 70, 70, 70, 70, 70, 70, 70, 70,
  70, 70, 37, 37, 84, 84, 84, 59, 100, 78, 85, 80, 87, 76, 71, 85, 94, 47, 47, 87, 70, 111, 91, 87,
  75, 87, 83, 72, 74, 87, 78, 112, 78, 71, 73, 47, 37, 47, 84, 50, 50, 65, 70, 61, 70, 64, 43, 70,
  73, 38, 36, 69, 38, 106, 73, 67, 70, 70, 53, 56, 46, 73, 58, 86, 60, 58, 57, 64, 36, 64, 84,
]

const wide = 110

fn hundredths(text: Str) -> Int {
  if text.is_ascii() { return sum_of_widths(text) }
  var total = 0, previous = ""
  for letter in unicode.graphemes(text) {
    parts = unicode.nfd(letter)
    total += if is_one_wide_sign(letter) { wide } else { sum_of_widths(parts) }
    total -= alphabets.saved_by_joining(previous, parts)
    previous = parts
  }

  total
}

// An emoji may be joined from several characters, or be a narrow one that U+FE0F widens.
fn is_one_wide_sign(letter: Str) -> Bool {
  unicode.display_width(letter) == 2
    and letter.chars.any(c => unicode.char_width(c) == 2 or c == '\u{fe0f}')
}

fn sum_of_widths(text: Str) -> Int {
  var total = 0
  for c in text.chars {
    total += ascii_widths.get(Int(c) - 32) else match unicode.char_width(c) {
      0 => 0
      1 => alphabets.width(c) else 76
      else => wide
    }
  }

  total
}

pub fn width_of(text: Str, size: Int) -> Int { (hundredths(text) * size).ceil_div(100) }

pub fn line_height(size: Int) -> Int { size * 6 / 5 }

// For text with only a comma between two names. A viewer would draw the comma, and any digits or
// Hebrew beyond it, into a name that runs from right to left. An unseen left-to-right mark stops
// that, as an English word does, and holds wherever the line breaks.
pub fn with_names_apart(text: Str) -> Text {
  text.split(',')
    .map(part => if part.chars.any(alphabets.is_right_to_left) {
      "{part}\u{200e}"
    } else {
      "{part}"
    })
    .join(",")
}

// Breaks at spaces. A word that's wider than a whole line is broken between its letters.
fn wrap(text: Str, size: Int, width: Int) -> List<Text> {
  var lines = List<Text>(), line = ""
  for word in text.split(' ') {
    joined = if line.is_empty() { "{word}" } else { "{line} {word}" }
    if width_of(joined, size) <= width {
      line = joined
      continue
    }

    if not line.is_empty() { lines.push(replace(edit line, "")) }
    var used = 0
    for letter in unicode.graphemes(word) {
      advance = hundredths(letter)
      if not line.is_empty() and (used + advance) * size > 100 * width {
        lines.push(replace(edit line, ""))
        used = 0
      }

      line.add(letter)
      used += advance
    }
  }

  lines + [line]
}

// Takes as many lines as `wrap` does, but makes them as even as it can without breaking a word.
fn wrap_evenly(text: Str, size: Int, width: Int) -> List<Text> {
  var best = wrap(text, size, width)
  if best.size == 1 { return best }
  widest_word =
    text.split(' ').map(word => width_of(word, size)).max() else panic("a split has a part")
  var narrower = width - size
  while narrower >= widest_word {
    lines = wrap(text, size, narrower)
    if lines.size > best.size { break }
    best = lines
    narrower -= size
  }

  best
}

// The largest size up to `most` at which the text takes one line, or else `least`.
pub fn size_to_fit(text: Str, width: Int, least: FontSize, most: FontSize) -> FontSize {
  max(least, min(most, width * 100 / max(hundredths(text), 1)))
}

// Sets the text in a column, downward from `top`.
pub fn set(role: Role, text: Str, style: Style, left: Int, top: Int, width: Int) -> Label {
  rows = if style.is_centered {
    wrap_evenly(text, style.size, width)
  } else {
    wrap(text, style.size, width)
  }

  height = line_height(style.size)
  var lines = List<Line>(), widest = 0
  for at, row in rows {
    // One letter with a great many marks on it may have to be squeezed.
    used = min(width_of(row, style.size), width)
    indent = if style.is_centered { width / 2 - used / 2 } else { 0 }
    lines.push(Line { text: row, box: rect(left + indent, top + at * height, used, height) })
    widest = max(widest, used)
  }

  indent = if style.is_centered { width / 2 - widest / 2 } else { 0 }
  Label { role, style, lines, box: rect(left + indent, top, widest, rows.size * height) }
}

pub fn Label.text(self) -> Text { @lines.map(line => line.text).join(" ") }

pub fn Label.svg(self) -> Html {
  size = @style.size
  slant = if @style.face is :italic { "italic" } else { "normal" }
  lines = @lines.map(line => line.svg(size))
  front: Html = """
    <g class="{@role}" font-size="{size}" font-style="{slant}" fill="{@style.ink}">{lines}</g>

    """

  if @style.face is not :shaded { return front }
  depth = size / 16 + 1
  """
    <g aria-hidden="true" font-size="{size}" fill="{inks.black}" stroke="{inks.black}" stroke-width="{depth}" stroke-linejoin="round"><g transform="translate({depth} {depth})">{lines}</g>{lines}</g>{front}
    """
}

fn Line.svg(self, size: Int) -> Html {
  baseline = @box.y + size * 19 / 20
  """
    <text x="{@box.x}" y="{baseline}" textLength="{@box.width}" lengthAdjust="spacingAndGlyphs">{@text}</text>
    """
}
