import ./helpers { peg_at, wire_along }

fn route_after_pull(route: Str, position: Int, target: Str) -> Text? {
  route_of(try bent(wire_along(route), position, peg_at(target)))
}

expect route_of(wire_along("C4 E2")) == "A4 B4 C4 D3 E2"
expect route_of(wire_along("D5")) == "A4 B4 C5 D5"
expect led_to(wire_along("D4 D2 B2"), peg_at("B6")) is none

test "a bare wire can be led between any two pegs, and stays within half a peg of the line" {
  pegs = List.filled_by(96, i => Peg(i % 12, i / 12))
  for from in pegs {
    for to in pegs {
      led = led_to(Wire(from, to), to) else panic("{from.name()} to {to.name()} was refused")
      steps = led.pegs.size - 1
      for i, peg in led.pegs {
        across = (peg.column - from.column) * steps - (to.column - from.column) * i
        down = (peg.row - from.row) * steps - (to.row - from.row) * i
        expect 2 * max(across.abs(), down.abs()) <= steps
      }
    }
  }
}

test "a route that names no peg is refused" {
  expect led_along(wire_along("A4"), each("", "M1", "A9", "A0", "b4", "B44", "é")) is none
}

test "a pull makes a peak, and pushing the peak back flattens it" {
  expect route_after_pull("G4", 3, "D2") == "A4 B4 C3 D2 E3 F4 G4"
  expect route_after_pull("B4 D2 F4 G4", 3, "D4") == "A4 B4 C4 D4 E4 F4 G4"
}

test "any peg in the middle of a straight wire can be pulled up or down to any row" {
  (column, row) = (each(1..=10), each(0..8))
  expect bent(wire_along("L4"), column, Peg(column, row)) is not none
}

test "pushing a corner along the wire rounds it off" {
  expect route_after_pull("C4 C6", 2, "B4") == "A4 B4 C5 C6"
}

test "a pull that would touch the wire drags less of it along, or else a little more" {
  expect route_after_pull("D4 D3 A3", 4, "F3") == "A4 B4 C4 D4 E4 F3 E3 D3 C3 B3 A3"
  expect route_after_pull("D4 D3 A3", 3, "C3") == "A4 B4 C3 B3 A3"
}

test "a hand that goes back may cut a corner by two pegs, but not by three" {
  expect drawn_to(wire_along("C4 C5"), peg_at("B4")) == some(wire_along("B4"))
  expect drawn_to(wire_along("C4 C6"), peg_at("B4")) is none
}

test "a wire can't be pulled across itself" { expect route_after_pull("H4 H3 A3", 2, "C2") is none }

test "a pull reaches its target and keeps both ends" (pulls: List<(u8, Peg)>) {
  var wire = wire_along("L4")
  for (pick, target) in pulls {
    wire = bent(wire, 1 + Int(pick) % (wire.pegs.size - 2), target) else continue
    expect wire.is_joined() and wire.pegs.has(target)
  }
}

test "a written route reads back as the same wire" (stops: List<Peg>) {
  var wire = wire_along("A4")
  for stop in stops { wire = led_to(wire, stop) else continue }
  expect wire_along(route_of(wire)) == wire
}
