import ./loads { Owner, load_of }
import ./peg { Peg }
import ./point { point }
import ./routing
import ./sock { Fabric, Sock, knit }
import ./toasting { Toasting }
import ./wire { Wire }

pub fn peg_at(name: Str) -> Peg { Peg.from_name(name) else panic("there's no such peg") }

// A wire that starts at a terminal at A4. The other terminal is at L4.
pub fn wire_along(route: Str) -> Wire {
  routing.led_along(Wire(peg_at("A4"), peg_at("L4")), "A4 {route}")
    else panic("the route is blocked")
}

// A sock whose leg lies along row 4, and whose foot points down from H4.
pub fn plain_sock(fabric: Fabric = :cotton) -> Sock {
  pieces = knit([point(10, 14), point(30, 14)], point(30, 24), 4)
  Sock { name: "Plain sock", fabric, yarn: :mint, pieces }
}

pub fn wire_for(owner: Owner, route: Str) -> Wire {
  routing.led_along(load_of(owner).bare_wire(), route) else panic("the route is blocked")
}

pub type Pulls = List<(u8, Peg)> where it.size <= 4

// A load's hint, bent by each of these pulls that it has room for.
pub fn bent_hint(owner: Owner, pulls: Pulls) -> Wire {
  var wire = wire_for(owner, load_of(owner).hint)
  for (pick, target) in pulls {
    wire = routing.bent(wire, 1 + Int(pick) % (wire.pegs.size - 2), target) else continue
  }

  wire
}

// A try whose lever has just gone down.
pub fn begun(owner: Owner, wire: Wire) -> Toasting {
  toasting.start(wire, load_of(owner).rated_cm, load_of(owner).socks) else panic("no circuit")
}
