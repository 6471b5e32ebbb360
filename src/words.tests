// The claims about boasts take these spellings on trust, so this reads them back.
const spelling = "No One Two Three Four Five Six Seven Eight Nine Ten Eleven Twelve Thirteen Fourteen Fifteen Sixteen Seventeen Eighteen Nineteen Twenty Thirty Forty Fifty Sixty Seventy Eighty Ninety"

fn value_of(text: Str) -> Int {
  if text.replace(",", "").to_int() is some(value) { return value }
  text.split('-').list().sum(part => {
    at = spelling.words().list().find(part) else panic("{part} isn't a number")
    if at <= 20 { at } else { (at - 18) * 10 }
  })
}

test "a count reads back as itself, and only one is singular" {
  for n in 0..=2000 {
    text = counted(n, "Nose", "Noses")
    [amount, noun] = text.words().list() else panic("two words")
    expect value_of(amount) == n and (noun == "Nose") == (n == 1)
  }
}

// A spreading smell's hop has no limit. A day is enough to put a comma in the minutes.
test "every time up to a day reads back as itself" {
  for seconds in 1..=86_400 {
    var total = 0
    text = duration(seconds)
    for part in text.split_text(" and ") {
      [amount, unit] = part.words().list() else panic("a number and a unit")
      expect unit.trim_suffix("s") == "Minute" or unit.trim_suffix("s") == "Second"
      total += value_of(amount) * if unit.starts_with("Minute") { 60 } else { 1 }
    }

    expect total == seconds
  }
}

test "no two passages get the same letters" {
  expect Set.of(List.filled_by(2000, at => letters(at))).size == 2000
}
