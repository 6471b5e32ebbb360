// Numbers as a poster spells them.

const below_twenty: List<Text> = [
  "No", "One", "Two", "Three", "Four", "Five", "Six", "Seven", "Eight", "Nine", "Ten", "Eleven",
  "Twelve", "Thirteen", "Fourteen", "Fifteen", "Sixteen", "Seventeen", "Eighteen", "Nineteen",
]

const tens: List<Text> = [
  "Twenty", "Thirty", "Forty", "Fifty", "Sixty", "Seventy", "Eighty", "Ninety",
]

// From a hundred up, digits are easier to read.
pub fn number(n: Size) -> Text {
  if n < 20 { return below_twenty[n] }
  if n >= 100 { return n.with_commas() }
  if n % 10 == 0 { tens[n / 10 - 2] } else { "{tens[n / 10 - 2]}-{below_twenty[n % 10]}" }
}

// As in "One Witness" and "Two Witnesses".
pub fn counted(n: Size, one: Str, many: Str) -> Text {
  "{number(n)} {if n == 1 { one } else { many }}"
}

pub fn duration(seconds: Size) -> Text {
  if seconds < 100 and seconds != 60 { return counted(seconds, "Second", "Seconds") }
  minutes = counted(seconds / 60, "Minute", "Minutes")
  if seconds % 60 == 0 { minutes } else { "{minutes} and {duration(seconds % 60)}" }
}

// A, B, C and so on, with AA after Z.
pub fn letters(position: Size) -> Text {
  last = Char(u8(65 + position % 26))
  if position < 26 { "{last}" } else { "{letters(position / 26 - 1)}{last}" }
}

expect [11, 20, 99, 1200].map(n => number(n)) == ["Eleven", "Twenty", "Ninety-Nine", "1,200"]
expect [1, 60, 75].map(n => duration(n)) == ["One Second", "One Minute", "Seventy-Five Seconds"]
expect duration(121) == "Two Minutes and One Second"
expect [0, 25, 26, 702].map(n => letters(n)) == ["A", "Z", "AA", "AAA"]
