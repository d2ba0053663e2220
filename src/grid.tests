test "names run along the rows, and read back in either case" {
  expect [name(0), name(5), name(6), name(35)] == ["A1", "F1", "A2", "F6"]
  id = each(0..count)
  expect from_name(name(id)) == id
  expect from_name(name(id).lower_ascii()) == id
}

test "a name off the grid is refused" {
  expect from_name(each("", "A", "A0", "A7", "G1", "1A", "A11", "é")) is none
}

test "the grid doesn't wrap around" {
  expect Side.all.map(side => neighbor(0, side)) == [none, 6, none, 1]
  expect Side.all.map(side => neighbor(11, side)) == [5, 17, 10, none]
  expect Side.all.map(side => neighbor(30, side)) == [24, none, none, 31]
}

test "shifting a mask finds the same neighbors as asking one by one" (mask: Mask, side: Side) {
  for id in 0..count {
    expected = neighbor(id, side) is some(other) and has(mask, other)
    expect has(facing(mask, side), id) == expected
  }
}
