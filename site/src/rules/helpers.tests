import ./peg { Peg }
import ./routing
import ./wire { Wire }

pub fn peg_at(name: Str) -> Peg { Peg.from_name(name) else panic("there's no such peg") }

// A wire for terminals at A4 and L4.
pub fn wire_along(route: Str) -> Wire {
  routing.led_along(Wire(peg_at("A4"), peg_at("L4")), route) else panic("the route is blocked")
}
