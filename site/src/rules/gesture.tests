import ./helpers { Pulls, bent_hint, peg_at, wire_along }
import ./loads { Owner }
import ./point { heading, point }

// Presses on the first of some pegs, and drags through the rest.
fn dragged(route: Str, stops: [Str]) -> Gesture {
  var gesture = press(wire_along(route), peg_at(stops[0]).center()) else panic("nothing to press")
  for stop in stops { gesture.drag(peg_at(stop).center()) }
  gesture
}

fn route_after(route: Str, stops: [Str]) -> Text {
  routing.route_of(dragged(route, stops).released())
}

test "a quick drag fills in the pegs that it skips, going forward or back" {
  expect route_after("A4", ["A4", "D4"]) == "A4 B4 C4 D4"
  expect route_after("L4", ["L4", "B4"]) == "A4 B4"
}

test "a wobbly diagonal doesn't catch the pegs beside it" {
  var gesture = dragged("A4", ["A4"])
  for step in 0..=20 { gesture.drag(point(2.6, 13.4) + point(0.2, 0.2) * F64(step)) }
  expect routing.route_of(gesture.released()) == "A4 B5"
}

test "a wire can start at either terminal" {
  expect route_after("A4", ["L4", "J4"]) == "L4 K4 J4"
  expect dragged("A4", ["L4", "A4"]).released().is_joined()
}

test "a drag is blocked while it's across the wire, and then carries on" {
  expect dragged("E4 E2 B2", ["B2", each("B4", "B6")]).is_blocked
  expect dragged("E4 E2 B2", ["B2", "B4"]).released() == wire_along("E4 E2 B2")
  expect not dragged("E4 E2 B2", ["B2", "B6", "B1"]).is_blocked
}

test "overshooting the second terminal changes nothing" {
  gesture = dragged("A4", ["A4", "L4", "L5"])
  expect gesture.released() == wire_along("L4") and not gesture.is_blocked
}

test "a flick right over the second terminal joins the wire" {
  expect route_after("J4 L2", ["L2", "L7"]).ends_with("L2 L3 L4")
}

test "a click on the wire snips it, but a pull that comes back doesn't" {
  expect route_after("L4", ["C4"]) == "A4 B4 C4"
  expect route_after("E4", ["C4", "C3"]) == "A4 B4 C3 D4 E4"
  expect route_after("E4", ["C4", "C3", "C4"]) == "A4 B4 C4 D4 E4"
}

test "a click a little off a peg snips at that peg, whether or not the wire is joined" {
  wire = wire_along(each("C4 C2 D2 D5 F3 L4", "C4 C2 D2 D5 F3"))
  miss = point(each(-1.9, 0.0, 1.9), each(-1.9, 0.0, 1.9))
  for position, peg in wire.pegs {
    // This one miss lands on another span, which is the one from D5 to E4.
    is_on_other_span = peg == peg_at("D4") and miss == point(1.9, 1.9)
    kept = if is_on_other_span { position + 2 } else { position + 1 }
    expect press(wire, peg.center() + miss)?.released().pegs == some(wire.pegs[..kept])
  }
}

// No step at all, and then a step of length 1 in each of eight directions.
const steps = List.filled_by(9, i => {
  point(F64((i + 1) % 3 - 1), F64((i / 3 + 1) % 3 - 1)).normalize_or_zero()
})

// A hint that's bent at random, and then loses some spans from its end, or none.
fn some_wire(owner: Owner, pulls: Pulls, spans_lost: u8) -> Wire {
  whole = bent_hint(owner, pulls)
  whole.up_to(whole.pegs.size - 1 - Int(spans_lost) % whole.pegs.size)
}

// The wire is painted half a patch to each side of its span, and a click may wobble by 0.8.
test "a click anywhere on a wire leaves it up to that span's nearer peg, however it wobbles" (
  owner: Owner,
  pulls: Pulls,
  spans_lost: u8,
) {
  wire = some_wire(owner, pulls, spans_lost)
  for span in 1..wire.pegs.size {
    (from, to) = (wire.pegs[span - 1].center(), wire.pegs[span].center())
    for part in [0.1, 0.49, 0.51, 0.9] {
      kept = if part < 0.5 { span } else { span + 1 }
      for aside in [-0.5, 0.0, 0.5] {
        place = from.mix(to, part) + heading(from, to).perpendicular() * aside
        var click = press(wire, place) else panic("the press missed the wire")
        for step in steps { click.drag(place + step * 0.79) }
        expect click.released().pegs == wire.pegs[..kept] and not click.is_blocked
      }
    }
  }
}

// A terminal, which is the largest peg, is painted 1.7 patches from its middle.
test "a press on a free peg counts for that peg, however near a loose wire runs" (
  owner: Owner,
  pulls: Pulls,
  spans_lost: u8,
) {
  wire = some_wire(owner, pulls, spans_lost)
  if wire.is_joined() { return }
  for column in 0..12 {
    for row in 0..8 {
      free = Peg(column, row)
      if wire.pegs.has(free) { continue }
      for step in steps { expect peg_under(wire, free.center() + step * 1.7) == free }
    }
  }
}

test "a click on a free peg leads the loose end there" {
  expect press(wire_along("C4"), peg_at("C6").center())?.released() == some(wire_along("C4 C6"))
}

test "a shaky click still snips, but a short tug doesn't" {
  (wobble, pegs_left) = each((0.7, 3), (0.9, 12))
  var gesture = dragged("L4", ["C4"])
  gesture.drag(peg_at("C4").center() + point(0, wobble))
  expect gesture.released().pegs.size == pegs_left
}

test "a joined wire can be picked up by the middle of a diagonal, but not from the next row" {
  expect press(wire_along("B5 L4"), point(4, 16)) is not none
  expect press(wire_along("L4"), peg_at("C4").center() + point(0, 3.1)) is none
}

test "a pull that's blocked keeps the last bend that fitted" {
  route = "H4 H3 A3 A1 L1 L4"
  gesture = dragged(route, ["C4", "C5", "C2"])
  expect gesture.is_blocked
  expect gesture.released() == wire_along("B4 C5 D4 {route}")
}

expect route_after("L4", ["A4", "A2"]) == "A4 A3 A2"
expect press(wire_along("L4"), peg_at("C1").center()) is none
expect press(wire_along("A4"), point(-1, 5)) is none
