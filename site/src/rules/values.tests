fn range(low: Tenths, high: Tenths) -> Value { :range(Range { low, high }) }

test "ranges that touch or nest overlap, and a gap of one tenth is enough" {
  expect not are_apart(range(290, 330), range(330, 410))
  expect not are_apart(range(420, 480), range(430, 460))
  expect are_apart(range(290, 329), range(330, 410))
}

test "one shared word is an overlap" {
  expect not are_apart(:words(["black", "yellow"]), :words(["yellow"]))
  expect are_apart(:words(["black", "gray"]), :words(["yellow"]))
}

test "nothing is apart from an unknown value, an empty list or itself" (value: Value) {
  expect not are_apart(value, :unknown)
  expect not are_apart(value, :words([]))
  expect not are_apart(value, value)
}

test "the order of two birds doesn't matter" (a: Value, b: Value) {
  expect are_apart(a, b) == are_apart(b, a)
}

expect not are_apart(range(10, 20), :words(["long"]))
expect Range { low: 115, high: 130 }.text() == "11.5–13"
expect Range { low: 5, high: 5 }.text() == "0.5"
