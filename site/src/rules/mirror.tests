import ./cloth { Cloth }
import ./gesture
import ./helpers { begun, run_to_pop, wire_for }
import ./loads { load_of }

fn mirror_of(owner: Owner, half: Str) -> Wire? { mirrored(wire_for(owner, half)) }

// Each has a load, half a wire, and the whole.
const halves: List<(Owner, Text, Text)> = [
  (:marge, "A8 C6 E6 E1", "A8 C6 E6 E1 H1 H6 J6 L8"),
  (:marge, "L8 L7 H7 H1", "L8 L7 H7 H1 E1 E7 A7 A8"),
  (:biscuit, "F8 C8 C2 F2", "F8 C8 C2 J2 J8 G8"),
  (:biscuit, "F8 C8 C2", "F8 C8 C2 J2 J8 G8"),
  (:biscuit, "G8 J8 J3 I2", "G8 J8 J3 I2 D2 C3 C8 F8"),
  (:biscuit, "F8 F7", "F8 F7 G7 G8"),
]

test "a mirrored wire is the one that a hand would draw, and toasts just as that does" {
  (owner, half, whole) = each(halves)
  stops = whole.split(' ').list().map(name => helpers.peg_at(name).center())
  var hand = gesture.press(load_of(owner).bare_wire(), stops[0]) else panic("nothing to press")
  for stop in stops { hand.drag(stop) }
  wire = mirror_of(owner, half) else panic("it was refused")
  expect wire == hand.released()
  expect run_to_pop(begun(owner, wire)) == run_to_pop(begun(owner, hand.released()))
}

test "a wire may have drawn any part of its level run" {
  expect mirror_of(:marge, "A8 C6 E6 E1 {each("F1", "G1", "H1")}")
    == wire_for(:marge, "A8 C6 E6 E1 H1 H6 J6 L8")
}

test "a wire that's in the way of its own level run is refused, and isn't taken up" {
  expect mirror_of(:marge, each("A8 E8 E4 C4", "A8 E8 E2 C2 C4", "L8 H8 H4 I4")) is none
  expect mirror_of(:biscuit, each("F8 E8", "F8 C8", "F8 E7 E8")) is none
}

test "a wire that crosses the middle in any other way is refused" {
  half = each("A8 F3 G2", "A8 F3 G2 F2", "A8 E4 I4", "A8 E4 H4 H2", "A8 E4 H4 H5", "A8 H8 H6 C6")
  expect mirror_of(:marge, half) is none
  expect mirror_of(:biscuit, "F8 G7") is none
}

// The model knows nothing of a wire's order. It puts the drawn wire, its image and the level run on
// the board as a set of spans, and asks whether they make one line that doesn't touch itself.
type Place = (Int, Int)
type Spans = Set<(Place, Place)>

fn places_of(wire: Wire) -> List<Place> { wire.pegs.map(peg => (Int(peg.column), Int(peg.row))) }

fn spans_along(lines: [List<Place>]) -> Spans {
  var spans = Spans()
  for line in lines {
    for i in 1..line.size {
      spans.add((line[i - 1], line[i]))
      spans.add((line[i], line[i - 1]))
    }
  }

  spans
}

fn modeled(wire: Wire) -> Spans? {
  drawn = places_of(wire)
  image = drawn.map(((x, y)) => (11 - x, y))
  (end, row) = drawn[drawn.size - 1]
  left = min(end, 11 - end)
  spans = spans_along([drawn, image, List.filled_by(12 - 2 * left, i => (left + i, row))])
  for (from, to) in spans {
    is_terminal = from == drawn[0] or from == image[0]
    if spans.count(span => span.0 == from) != if is_terminal { 1 } else { 2 } { return none }
    is_diagonal = from.0 != to.0 and from.1 != to.1
    if is_diagonal and spans.has(((from.0, to.1), (to.0, from.1))) { return none }
  }

  spans
}

test "any wire is mirrored as the model says" (
  is_marge: Bool,
  is_reversed: Bool,
  stops: List<Peg>,
) {
  load = load_of(if is_marge { :marge } else { :biscuit })
  var wire = routing.begun_at(load.bare_wire(), if is_reversed { load.finish } else { load.start })
  for stop in stops { wire = routing.led_to(wire, stop) else continue }
  for position in 1..wire.pegs.size {
    half = wire.up_to(position)
    if half.is_joined() { continue }
    expect mirrored(half).map(whole => spans_along([places_of(whole)])) == modeled(half)
  }
}

test "Mirror is offered for just the loads that are the same on both sides" {
  owner = each(Owner.all)
  load = load_of(owner)
  patches = load.socks.flat_map(sock => Cloth(sock, []).patches)
  is_symmetric = load.finish == image_of(load.start)
    and patches.all(
      patch => patches.any(
        other => other.center.x == 48.0 - patch.center.x
          and other.center.y == patch.center.y
          and other.moisture == patch.moisture
      )
    )
  expect is_offered_to(owner) == is_symmetric
}
