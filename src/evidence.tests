// Rooms 0, 1 and 2 are in a row, and a shortcut joins the two ends.
const ways: List<Way> = [
  Way { a: 0, b: 1, seconds: 20 },
  Way { a: 2, b: 1, seconds: 20 },
  Way { a: 0, b: 2, seconds: 0 },
]

fn end_to_end(seconds: Int) -> Hop { Hop { from: 0, to: 2, seconds, is_exact: true } }

test "a route may take all of the time, but no more" {
  expect arrives_in_time(ways, [0, 1], end_to_end(40))
  expect not arrives_in_time(ways, [0, 1], end_to_end(39))
  expect arrives_in_time(ways, [2], end_to_end(0))
}

test "a route can't jump, stop short, or take a way that isn't there" {
  expect not arrives_in_time(ways, [1], end_to_end(99))
  expect not arrives_in_time(ways, [0], end_to_end(99))
  expect not arrives_in_time(ways, [3], end_to_end(99))
}

test "the shortcut is needed only if the doors are too slow" {
  expect is_too_far_without(ways, [end_to_end(39)], 2, [0, 20, 40])
  expect not is_too_far_without(ways, [end_to_end(40)], 2, [0, 20, 40])
}

test "false evidence of need is refused" {
  expect not is_too_far_without(ways, [end_to_end(40)], 2, [0, 20, 41])
  expect not is_too_far_without(ways, [end_to_end(40)], 2, [1, 21, 41])
  expect not is_too_far_without(ways, [end_to_end(39)], 0, [0, 20, 40])
}

test "a hop is impossible only if every way is too slow" {
  expect is_too_far(ways[..2], [end_to_end(39)], [0, 20, 40])
  expect not is_too_far(ways[..2], [end_to_end(40)], [0, 20, 40])
  expect not is_too_far(ways, [end_to_end(39)], [0, 20, 40])
}

test "one hop that's quick enough spoils the evidence against several" {
  from_middle = Hop { from: 1, to: 2, seconds: each(19, 20), is_exact: true }
  expect is_too_far(ways[..2], [end_to_end(39), from_middle], [40, 20, 0])
    == (from_middle.seconds < 20)
}
