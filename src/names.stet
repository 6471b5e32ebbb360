// Which names a room, a witness or a house may have, and which spellings are the same name.
import unicode

// Tidies a name's spacing. Returns none if it prints nothing, or has a control character.
pub fn read(text: Str) -> Text? {
  name = unicode.words(text).join(" ")
  if unicode.display_width(key_of(name)) == 0 or name.chars.any(is_control) { return none }

  name
}

// The three marks of direction come along with pasted text, and steer no more than a letter does.
fn is_control(c: Char) -> Bool {
  c.is_unsafe_to_print() and c is not '\u{61c}' | '\u{200e}' | '\u{200f}'
}

// Two names match if they have the same key. It ignores case, spacing, characters that print
// nothing, the shape of an apostrophe, the dot of an i and the acute accent of a Greek letter. Any
// other accent tells names apart, however it was typed.
pub fn key_of(name: Str) -> Text {
  visible = unicode.split_where(name, is_invisible).join("")
  key = unicode.name_key(unicode.words(visible).join(" "))

  // This is only for speed. Most names are ASCII, which the last step would leave as it is.
  if key.is_ascii() { return key }
  without_lost_accents(key.replace("’", "'").replace("ı", "i"))
}

// Capitals don't keep every accent: Turkish pairs i with İ and ı with I, and Greek drops the acute.
fn without_lost_accents(key: Str) -> Text {
  var kept = "", letter: Char = ' '
  for c in unicode.nfd(key).chars {
    is_lost = match c {
      '\u{307}' => letter == 'i'
      '\u{301}' => unicode.script(letter) is :greek
      else => false
    }

    if not is_lost { kept.push_char(c) }
    if unicode.script(c) is not :inherited { letter = c }
  }

  kept
}

// Tags print nothing themselves, but they turn a black flag into that of Scotland or Wales.
fn is_invisible(c: Char) -> Bool {
  unicode.is_default_ignorable(c) and c is not '\u{e0020}'..='\u{e007f}'
}
