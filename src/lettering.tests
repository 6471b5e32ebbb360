fn rows(text: Str, width: Int) -> List<Text> {
  set(:patter, text, Style { size: 20 }, 0, 0, width).lines.map(line => line.text)
}

test "lines break at spaces, and evenly" {
  expect rows("Landing to Nursery", 400) == ["Landing to Nursery"]
  expect rows("Landing to Nursery in Eleven Seconds!", 400)
    == ["Landing to Nursery", "in Eleven Seconds!"]
}

test "a long word is broken, but not between a letter and its accent" {
  expect rows("ooooe\u{301}oo", 70) == ["ooooe\u{301}", "oo"]
}

test "markup in a name is printed as text" {
  expect set(:act, "<b>&", Style { size: 20 }, 0, 0, 400).svg().text().contains(">&lt;b&gt;&amp;<")
}

type Width = Int where 30 <= it <= 400

test "no letter is lost, and no line leaves its column" (
  text: Text,
  width: Width,
  is_centered: Bool,
) {
  label = set(:patter, text, Style { size: 20, is_centered }, 5, 7, width)
  expect label.text().replace(" ", "") == text.replace(" ", "")
  expect rect(5, 7, width, label.box.height).holds(label.box)
  expect label.lines.all(line => label.box.holds(line.box))
}

test "a name isn't stretched to fill the space of letters that it doesn't have" {
  expect width_of("👩🏽\u{200d}🍳", 100) == width_of("👩", 100)
  expect width_of("Lílí", 100) == width_of("Lili", 100)
}

test "every letter is as wide whether or not its accents are typed apart" {
  for code in 0..0x3100 {
    letter = "{Char.of(u32(code)) else panic("it's below the surrogates")}"
    expect width_of(letter, 100) == width_of(unicode.nfd(letter), 100)
  }
}

test "an emoji takes one space, however many parts it's joined from" {
  part = each("👩", "👩🏽", "☝🏽", "❤\u{fe0f}")
  emoji = List.filled(each(1..=4), part).join("\u{200d}")
  expect width_of("a{emoji}{emoji}b", 100) == width_of("a👩👩b", 100)
}

// `natural` is the name's width at size 100, as Chromium sets it in the poster's font.
fn is_near_natural(name: Str, natural: Int) -> Bool {
  (width_of(name, 100) - natural).abs() * 100 <= 8 * natural
}

test "Hebrew and Arabic names aren't stretched, and Cyrillic ones aren't squeezed" {
  expect is_near_natural("יוני", 112)
  expect is_near_natural("ليلى", 177)
  expect is_near_natural("ЖЮЖА", 473)
}

// Between them, these have every letter of Hebrew, Arabic and Russian, and many of their
// neighbors'.
const natural_widths: List<(Text, Int)> = [
  ("אברהם", 313),
  ("שרה", 193),
  ("דוד", 136),
  ("זיו", 84),
  ("גדעון", 213),
  ("יצחק", 218),
  ("מלכה", 243),
  ("חנוך", 186),
  ("אסף", 196),
  ("פרץ", 173),
  ("טוביה", 238),
  ("תמר", 190),
  ("ג׳ורג׳", 249),
  ("שָׂרָה", 193),
  ("محمد", 228),
  ("فاطمة", 269),
  ("يوسف", 267),
  ("علي", 176),
  ("بثينة", 172),
  ("عبدالله", 287),
  ("سلام", 205),
  ("خديجة", 260),
  ("إبراهيم", 288),
  ("زينب", 204),
  ("شمس", 269),
  ("صادق", 238),
  ("رضوان", 286),
  ("ظافر", 213),
  ("غسان", 245),
  ("مالك", 199),
  ("كوثر", 182),
  ("ذكرى", 226),
  ("هناء", 160),
  ("مضيء", 271),
  ("فؤاد", 172),
  ("عائشة", 261),
  ("توفيق", 241),
  ("پریسا", 231),
  ("منیژه", 221),
  ("گلچهره", 299),
  ("مُحَمَّد", 228),
  ("نور الدين", 377),
  ("علی\u{200c}رضا", 340),
  ("Щукин", 413),
  ("Юлия", 347),
  ("Фёдор", 362),
  ("Шамиль", 491),
  ("Эдуард", 412),
  ("Цветаева", 554),
  ("Вячеслав", 561),
  ("Подъезд", 499),
  ("Жорж", 369),
  ("Быков", 394),
  ("Хрущёв", 453),
  ("Зоя", 213),
  ("Йосиф", 386),
  ("МЫШЬ", 440),
  ("Ігор", 245),
  ("Їжак", 285),
  ("Ґалаґан", 470),
  ("Євген", 347),
  ("Љиљана", 496),
  ("Ђорђе", 362),
  ("Њего", 318),
  ("Ұлжан", 381),
  ("Әйгерім", 481),
  ("Қуаныш", 504),
]

test "every sample of a Hebrew, Arabic or Cyrillic name is near its natural width" {
  expect natural_widths.filter(((name, natural)) => not is_near_natural(name, natural)) == []
}
