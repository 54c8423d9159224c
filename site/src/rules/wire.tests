import ./helpers { peg_at, wire_along, wire_for }

test "a wire is joined once it reaches the second terminal, and goes no further" {
  var wire = wire_along("K4")
  expect not wire.is_joined()
  expect wire.extend(peg_at("L4"))
  expect wire.is_joined()
  expect not wire.extend(peg_at("L5"))
}

test "a wire can't jump, stay put, return to a peg or cross a diagonal" {
  var wire = wire_along("B5 B4")
  expect not wire.extend(peg_at(each("D4", "B4", "A4", "B5", "A5")))
  expect wire == wire_along("B5 B4")
}

test "diagonals may lie side by side" {
  var wire = wire_along("B5 B4")
  expect wire.extend(peg_at("A3"))
}

expect wire_along("A4").length_cm() == 0
expect wire_along("C4 D5 D6").length_cm() == 5 + 5 + 7 + 5

// Each span is given by its middle and its slant, which are the same from either end.
fn spans_of(wire: Wire) -> List<(Int, Int, Int)> {
  List
    .filled_by(wire.pegs.size - 1, i => {
      (a, b) = (wire.pegs[i], wire.pegs[i + 1])
      (a.column + b.column, a.row + b.row, (a.column - b.column) * (a.row - b.row))
    })
    .sorted()
}

test "two wires have the same spans just when they'd look the same" {
  routes = [
    "C1", "J2", "C1 D2", "J2 I1", "C1 D2 I2", "C1 D2 J2", "J2 D2 C1", "C1 I1 J2", "J2 I1 C1",
  ]
  (a, b) = (wire_for(:pip, each(routes)), wire_for(:pip, each(routes)))
  expect a.has_same_spans(b) == (spans_of(a) == spans_of(b))
}
