// The widths of Cyrillic, Hebrew and Arabic letters, in hundredths of the size, as Chromium sets
// them in the poster's font, and which characters run from right to left.

// From U+0400 on.
const cyrillic_widths: List<Int> = [
  76, 76, 90, 69, 80, 72, 47, 47, 47, 120, 126, 96, 91, 94, 81, 94, 81, 85, 85, 69, 89, 76, 131, 72,
  94, 94, 91, 88, 111, 94, 87, 94, 75, 80, 74, 81, 95, 78, 97, 91, 127, 129, 96, 120, 83, 80, 129,
  88, 65, 67, 69, 61, 67, 64, 101, 64, 74, 74, 72, 71, 87, 73, 67, 73, 70, 61, 62, 64, 90, 60, 74,
  73, 107, 108, 77, 100, 68, 61, 103, 74, 64, 64, 72, 61, 61, 56, 38, 38, 36, 99, 101, 73, 72, 74,
  64, 73, 93, 84, 88, 70, 120, 96, 88, 78, 116, 100, 131, 101, 163, 130, 64, 54, 110, 111, 87, 65,
  92, 75, 92, 75, 99, 90, 95, 76, 118, 103, 93, 84, 70, 55, 50, 0, 0, 0, 0, 0, 42, 42, 77, 68, 85,
  67, 60, 63, 70, 62, 69, 61, 87, 72, 131, 101, 72, 64, 95, 74, 71, 60, 91, 72, 104, 83, 97, 74,
  117, 96, 134, 106, 88, 69, 80, 61, 74, 62, 71, 58, 71, 58, 87, 65, 102, 81, 93, 74, 69, 59, 91,
  73, 94, 73, 94, 73, 47, 131, 101, 87, 69, 78, 67, 94, 73, 78, 68, 91, 73, 89, 77, 38, 81, 65, 81,
  65, 103, 98, 76, 64, 87, 64, 87, 64, 131, 101, 72, 64, 66, 57, 94, 74, 94, 74, 87, 67, 87, 67, 87,
  67, 80, 61, 81, 64, 81, 64, 81, 64, 91, 73, 69, 61, 120, 100, 67, 59, 69, 59, 69, 59,
]

// From U+05D0 on.
const hebrew_widths: List<Int> = [
  67, 58, 41, 55, 65, 27, 35, 65, 65, 22, 54, 53, 57, 66, 68, 27, 40, 65, 63, 64, 62, 54, 59, 71,
  56, 71, 66, 60, 60, 60, 60, 60, 47, 42, 33, 42, 64,
]

// Arabic letters that differ only in their dots have one shape. `tail` is the part of its width
// that's dropped when the next letter joins on.
table Shape | width: Int | tail: Int | letters: Str {
  alef      | 29         | 0         | "اٱ"
  beh       | 96         | 67        | "بتثٮٹٺٻټٽپٿڀ"
  jeem      | 64         | 0         | "جحخځڃڄڅچڇ"
  dal       | 49         | 0         | "دذڈډڊڌڍڏ"
  reh       | 52         | 0         | "رزڑړږژڙ"
  seen      | 124        | 38        | "سشصضښ"
  tah       | 93         | 12        | "طظ"
  ain       | 57         | 3         | "عغ"
  feh       | 104        | 55        | "فڢڤڦ"
  qaf       | 81         | 32        | "قڧڨ"
  kaf       | 86         | 34        | "كکګڭگڱڳ"
  lam       | 74         | 42        | "لڵ"
  meem      | 64         | 8         | "م"
  noon      | 74         | 45        | "نںڻڼ"
  heh       | 53         | 3         | "ةهھہۃە"
  waw       | 50         | 0         | "وۆۇۈۋ"
  yeh       | 81         | 52        | "ىيیۍێېے"
  tatweel   | 29         | 0         | "ـ"
  hamza     | 47         | 0         | "ء"
}

fn shape_of(c: Char) -> Shape? {
  if c is not '\u{600}'..='\u{6ff}' { return none }
  Shape.all.first_where(shape => shape.letters.chars.any(letter => letter == c))
}

// Returns none for a character of any other script.
pub fn width(c: Char) -> Int? {
  cyrillic_widths.get(Int(c) - 0x400) else hebrew_widths.get(Int(c) - 0x5d0) else shape_of(c)?.width
}

// The blocks that Unicode keeps for such scripts, with their digits, and the right-to-left mark.
pub fn is_right_to_left(c: Char) -> Bool {
  c is '\u{590}'..='\u{8ff}' | '\u{200f}' | '\u{fb1d}'..='\u{fdff}' | '\u{fe70}'..='\u{fefc}'
    | '\u{10800}'..='\u{10fff}' | '\u{1e800}'..='\u{1efff}'
}

// How much narrower a letter is when `next` follows it. Each has its marks, and is decomposed.
pub fn saved_by_joining(letter: Str, next: Str) -> Int {
  first = letter.chars.first() else return 0
  shape = shape_of(first) else return 0

  // Nothing joins a lone hamza, and Persian keeps letters apart with a zero-width non-joiner.
  is_joined = next.chars.any(c => shape_of(c) is some(other) and other != :hamza)
    and not letter.contains("\u{200c}")
  if is_joined { shape.tail } else { 0 }
}
