import ./account { parse }
import ./samples { story_of }

test "a pasted zero-width space doesn't make a second room" {
  expect parse("floor 0: Hall, Attic\ndoor: Hall\u{200b}, Attic").rooms.size == 2
}

test "a name that prints nothing is blank" {
  expect parse("door: Hall, Attic\n3:12, \u{ad}, Hall") fails :on_line(2, :bad_name)
}

// Embeddings, overrides and isolates, which would reach past the name's end.
fn steers_other_text(c: Char) -> Bool { c is '\u{202a}'..='\u{202e}' | '\u{2066}'..='\u{2069}' }

test "no invisible character, anywhere in a name, makes it another name" {
  for code in 0..=0xe0fff {
    c = Char.of(u32(code)) else continue
    if not unicode.is_default_ignorable(c) or 0xe0020 <= code <= 0xe007f { continue }
    expect parse("floor 0: {c} {c}") fails :on_line(1, :bad_name)
    for name in ["{c}A B", "A{c} B", "A {c} B", "A B {c}"] {
      if steers_other_text(c) {
        expect parse("floor 0: {name}") fails :on_line(1, :bad_name)
        continue
      }

      house = parse("floor 0: A B, C\ndoor: {name}, C\n1:00, A B, C\n2:00, {name}, {name}")
      expect house == parse("floor 0: A B, C\ndoor: A B, C\n1:00, A B, C\n2:00, A B, A B")
    }
  }
}

test "a name keeps a mark of direction, as it does a zero-width space" {
  name = "A{each("\u{200b}", "\u{200e}", "\u{200f}", "\u{61c}")}B"
  house = parse("house: {name}\nfloor 0: {name}\n1:00, {name}, AB")
  expect house.name == name and house.rooms[0].name == name and house.witnesses == [name]
}

test "a name keeps its joiners, and two flags are still told apart" {
  names: List<Text> = [
    "👩\u{200d}🍳",
    "🏴\u{e0067}\u{e0062}\u{e0073}\u{e0063}\u{e0074}\u{e007f}",
    "🏴\u{e0067}\u{e0062}\u{e0077}\u{e006c}\u{e0073}\u{e007f}",
  ]

  expect parse("floor 0: {names.join(", ")}").rooms.map(room => room.name) == names
}

test "a name is the same in Turkish or Greek capitals, or with a curly apostrophe" {
  expect story_of("""
    door: Hol, Yatak Odası
    door: YATAK ODASI, kiler
    door: KİLER, Κουζίνα
    door: ΚΟΥΖΙΝΑ, Maud's Room
    door: Maud’s Room, Banyo
    03:12:00, Işık, Hol
    03:13:40, IŞIK, Banyo
    03:14:00, O’Brien, MAUD’S ROOM
    03:14:20, O'Brien, κουζινα
    """)
    == """
      Day 1
        No. 1. 03:12:00, Işık, Hol. Enter the smell.
        No. 2. 03:13:40, Işık, Banyo. 100 seconds later, via Yatak Odası, kiler, Κουζίνα, Maud's Room.
        No. 3. 03:14:00, O’Brien, Maud's Room. 20 seconds later, by the door.
        No. 4. 03:14:20, O’Brien, Κουζίνα. 20 seconds later, by the door.
      The known doors explain everything.

      """
}

test "an umlaut, or the acute accent of a Latin letter, tells names apart" {
  expect story_of("door: Sal, Säl\n03:12:00, René, Sal\n03:12:20, Rene, SÄL\n") == """
    Day 1
      No. 1. 03:12:00, René, Sal. Enter the smell.
      No. 2. 03:12:20, Rene, Säl. 20 seconds later, by the door.
    The known doors explain everything.

    """
}

// Each row has spellings of one letter or sign, and no two rows are the same letter.
const spellings: List<Text> = [
  "i ı I İ I\u{307} i\u{307}",
  "í Í ı\u{301}",
  "ị Ị İ\u{323}",
  "î Î",
  "ï Ï",
  "e E",
  "é É e\u{301}",
  "ė Ė",
  "s S",
  "ş Ş",
  "г Г",
  "ѓ Ѓ",
  "α Α ά Ά \u{1f71} α\u{301}",
  "ὰ Ὰ",
  "ἀ Ἀ ἄ Ἄ",
  "ε Ε έ Έ",
  "η Η ή Ή",
  "ι Ι ί Ί",
  "ϊ Ϊ ΐ",
  "ο Ο ό Ό",
  "υ Υ ύ Ύ",
  "ϋ Ϋ ΰ",
  "ω Ω ώ Ώ",
  "σ ς Σ",
  "' ’",
  "‘",
]

test "two names are one just if their letters are, and it's printed as first spelled" {
  // Each follows a letter whose accent would be dropped, which mustn't affect it.
  before = each("", "i", "α")
  rows = spellings.map(row => row.words().map(letter => "{before}{letter}x"))
  log = rows.flat_map(row => row.map(name => "9:00, {name}, {name}\n")).join("")
  house = parse("floor 0: {rows.map(row => row.join(", ")).join(", ")}\n{log}")
  firsts = rows.map(row => row[0])
  expect house.rooms.map(room => room.name) == firsts and house.witnesses == firsts
  expect house.log.map(seen => firsts[seen.room]) == rows.flat_map(row => row.map(_ => row[0]))
}

test "no letter of any script makes another name in capitals, or with its accents typed apart" {
  for code in 0..0x20000 {
    c = Char.of(u32(code)) else continue
    if not unicode.is_letter(c) { continue }
    name = "{c}"
    for other in [unicode.upper(name), unicode.lower(name), unicode.nfd(name)] {
      if other != name {
        expect parse("floor 0: {name}, {other}").rooms.map(room => room.name) == [name]
      }
    }
  }
}
