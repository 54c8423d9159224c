import ./helpers { peg_at, wire_along }

test "a wire is joined once it reaches the second terminal, and goes no further" {
  var wire = wire_along("K4")
  expect not wire.is_joined()
  expect wire.extend(peg_at("L4"))
  expect wire.is_joined()
  expect not wire.extend(peg_at("L5"))
}

test "a wire can't jump, stay put, return to a peg or cross a diagonal" {
  var wire = wire_along("B5 B4")
  expect not wire.extend(peg_at(each("D4", "B4", "A4", "B5", "A5")))
  expect wire == wire_along("B5 B4")
}

test "diagonals may lie side by side" {
  var wire = wire_along("B5 B4")
  expect wire.extend(peg_at("A3"))
}

expect wire_along("A4").length_cm() == 0
expect wire_along("C4 D5 D6").length_cm() == 5 + 5 + 7 + 5
