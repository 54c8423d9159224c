// Finishes half a wire with its left-to-right image.
import ./loads { Owner }
import ./peg { Peg, columns }
import ./routing
import ./wire { Wire }

// These loads are the same on the left as on the right, in their socks and their terminals.
pub fn is_offered_to(owner: Owner) -> Bool { owner is :marge | :biscuit }

fn image_of(peg: Peg) -> Peg { Peg(columns - 1 - peg.column, peg.row) }

// The wire, a level run from its loose end, and its image. This is none if those would touch.
pub fn mirrored(wire: Wire) -> Wire? {
  require wire.finish == image_of(wire.start) and not wire.is_joined()

  // A wire that has gone over the middle may have drawn its level run already.
  tip = wire.pegs.size - 1
  run_start = wire.pegs.find(image_of(wire.tip())) else tip
  var whole = try routing.led_to(wire.up_to(run_start), image_of(wire.pegs[run_start]))
  if run_start < tip and whole != wire { return none }

  for i in reverse 0..run_start {
    if not whole.extend(image_of(wire.pegs[i])) { return none }
  }

  whole
}
