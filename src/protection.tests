import ./samples { Ending }

test "a file with a door's or a floor's line is an account, whatever other lines it has" {
  good = each("door: A, B", " DOOR : A, B, 9s # green", "floor -1: A", "Floor2: A, B")
  other = each("", "oops", "door: A", "floor 7: A, Z", "9:00, W, Hlal", "# \u{0}")
  ending = each(Ending.all).text
  expect resembles_account("\u{feff}{good}{ending}{other}")
    and resembles_account("{other}{ending}{good}")
}

type TextByte = u8 where it != 0

// The names, and the space that indents a line, may be in any encoding.
test "a line need only begin as a door's or a floor's does, whatever bytes are around it" (
  above: List<TextByte>,
  rest: List<TextByte>,
) {
  head = each("door:", "DOOR :", "floor 0:", "Floor-12 :")
  indents: List<List<u8>> = [[], ['\t'], [0xa0], [0xa1, 0xa1], [0x81, 0x40], [0xa1, 0x40]]
  for indent in indents {
    expect resembles_account(concat([indent, head, rest]))
    expect resembles_account(concat([above, "\n", indent, head, rest]))
  }
}

test "a door's or a floor's line counts even if it's wrong from its colon on" {
  expect resembles_account(
    each("door:", "door: A", "door: A, a", "door: A, B, soon", "floor 0: A,")
  )
}

test "a line that doesn't begin as a door's or a floor's does makes no file an account" {
  line = each(
    "",
    "house: H",
    "9:00, W, A",
    "# door: A, B",
    "the door: A, B",
    "doors: A, B",
    "door A, B",
    "floor: A",
    "floor plan: A",
    "floor 0 A",
  )

  expect not resembles_account("{line}\n{line}")
}

test "a log in Latin-1 is text, and an archive that holds a log isn't" {
  expect resembles_account(concat(["door: Hall, Caf", [0xe9], "\n"]))
  expect not resembles_account(concat([[0xff, 0], "\ndoor: A, B\n"]))
}
