import ./shapes { rect }

test "A0 and A1 are known by name, in either case" {
  expect Paper.read(each("A0", "a0")) == Paper { width: 841, height: 1189 }
  expect Paper.read(each("A1", "a1")) == Paper { width: 594, height: 841 }
}

test "a size may be a width and a height" (width: Side, height: Side) {
  for by in ["x", "X"] {
    expect Paper.read("{width}{by}{height}") == Paper { width, height }
  }
}

test "each side is from 100 to 5000" {
  (side, is_good) = each((0, false), (99, false), (100, true), (5000, true), (5001, false))
  expect (Paper.read(each("{side}x500", "500x{side}")) is not none) == is_good
}

test "a size that isn't A0, A1 or two plain numbers is refused" {
  for text in [
    "", "foolscap", "A2", "A01", " A1", "x", "500", "500x", "x500", "500x500x500", "500 x 500",
    "+500x500", "500x-500", "500.0x500", "1_000x500", "500x500mm", "500×500", "５００x500",
    "18446744073709552116x500",
  ] {
    expect Paper.read(text) == none
  }
}

test "a page is enlarged or reduced until it meets two margins, and is centered" {
  paper = Paper { width: 120, height: 220 }
  (page, transform) = each(
    (rect(0, 0, 50, 50), "translate(10.000000 60.000000) scale(2.000000)"),
    (rect(0, 0, 1000, 4000), "translate(35.000000 10.000000) scale(0.050000)"),
    (rect(0, 0, 1500, 3000), "translate(10.000500 10.001000) scale(0.066666)"),
  )

  expect paper.fit(page, 40).transform() == transform
}

test "lettering of just 2 mm will do, but not on paper that's a millimeter less either way" {
  page = rect(0, 0, 1500, 3000)
  expect Paper { width: 170, height: 320 }.fit(page, 20).pixel == mm / 10
  (width, height) = each((169, 320), (170, 319), (100, 5000), (5000, 100))
  expect Paper { width, height }.fit(page, 20) fails TooSmall { width: 170, height: 320 }
}

test "a refusal doesn't offer a sheet that --paper wouldn't take" {
  expect TooSmall { width: 5000, height: 5000 }.message().ends_with("5000x5000 or larger")
  (width, height) = each((5001, 5000), (5000, 5001))
  expect TooSmall { width, height }.message().ends_with("which is beyond the largest sheet")
}
