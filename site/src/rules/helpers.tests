// Wires, socks and tries that the tests share.
import ./loads { Owner, load_of }
import ./peg { Peg }
import ./point { point }
import ./routing
import ./sock { Fabric, Sock, knit }
import ./toasting { Try, timer_seconds }
import ./wire { Wire }

pub fn peg_at(name: Str) -> Peg { Peg.from_name(name) else panic("there's no such peg") }

// A wire that starts at a terminal at A4. The other terminal is at L4.
pub fn wire_along(route: Str) -> Wire {
  routing.led_along(Wire(peg_at("A4"), peg_at("L4")), "A4 {route}")
    else panic("the route is blocked")
}

// A sock whose leg lies along row 4, and whose foot points down from H4.
pub fn plain_sock(fabric: Fabric = :cotton) -> Sock {
  pieces = knit([point(10, 14), point(30, 14)], point(30, 24), 4)
  Sock { name: "Plain sock", fabric, yarn: :mint, pieces }
}

pub fn wire_for(owner: Owner, route: Str) -> Wire {
  routing.led_along(load_of(owner).bare_wire(), route) else panic("the route is blocked")
}

pub type Pulls = List<(u8, Peg)> where it.size <= 4

// A load's hint, bent by each of these pulls that it has room for.
pub fn bent_hint(owner: Owner, pulls: Pulls) -> Wire {
  var wire = wire_for(owner, load_of(owner).hint)
  for (pick, target) in pulls {
    wire = routing.bent(wire, 1 + Int(pick) % (wire.pegs.size - 2), target) else continue
  }

  wire
}

// A try whose lever has just gone down.
pub fn begun(owner: Owner, wire: Wire) -> Try {
  toasting.start(wire, load_of(owner).rated_cm, load_of(owner).socks) else panic("no circuit")
}

pub fn run_to_pop(take this_try: Try) -> Try {
  this_try.run_to(timer_seconds)
  this_try
}

// A load's try along this route, once it has popped up.
pub fn toasted(owner: Owner, route: Str) -> Try { run_to_pop(begun(owner, wire_for(owner, route))) }

// The wire runs down the leg and the foot. The longer it's rated for, the hotter it runs.
pub fn toasted_plain_sock(rated_cm: Int) -> Try {
  wire = wire_along("H4 H7 I7 L4")
  run_to_pop(toasting.start(wire, rated_cm, [plain_sock()]) else panic("no circuit"))
}

// Each of these earns three stars.
pub table route_within_par(owner: Owner) -> Str {
  :pip     => "C1 D1 E2 F2 E3 F3 E4 E6 D6 E7 F6 F7 G6 H7 H6 I6 I5 J4 J2"
  :marge   => "A8 C6 D7 D6 E6 E4 D3 E3 E2 F3 G3 H2 H3 I3 F6 H6 I7 I6 J7 K7 L8"
  :biscuit => "F8 E8 D7 C8 C7 B6 C6 C3 D3 D2 E3 H3 I2 I3 J3 J7 K6 K7 J8 G8"
  :dev     => "A1 C1 C2 D2 E3 C3 D4 B6 C6 C7 D6 D7 F7 G6 F6 G5 G3 H3 I2 J3 I3 I4 J5 J7 K7 K8 L8"
  :noor    => "A8 C6 B6 B5 A4 B3 C3 C2 D2 D3 H3 H1 I2 I3 K3 I5 I6 H6 G7 G6 F6 E5 E7 D8"
  :sunny   => "A1 B2 B3 C2 D2 C3 G3 H4 H3 I2 K4 K5 I7 I6 G6 F5 F6 E6 D5 C6 C5 B6 C7 B7 A8"
  :otto    => "F4 E3 E1 F2 H2 H1 I1 J2 K1 K5 J5 I6 I7 H6 G7 C7 B8 B3 D5 D6 F6 G5"
  :boss    => "A4 B5 B6 C6 C8 D7 E7 D6 D3 C2 D2 D1 E1 F2 F5 G6 G7 I5 I3 H2 I1 I2 K4 K7 L8"
}
