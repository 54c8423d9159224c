// Finishes half a wire with its left-to-right image.
import ./loads { Owner }
import ./peg { Peg, columns }
import ./routing { carries_on }
import ./wire { Wire }

// These loads are the same on the left as on the right, in their socks and their terminals.
pub fn is_offered_to(owner: Owner) -> Bool { owner is :marge | :biscuit }

fn image_of(peg: Peg) -> Peg { Peg(columns - 1 - peg.column, peg.row) }

// The pegs that are equally far from its two ends face each other across the middle.
spec fn is_symmetric(wire: Wire) -> Bool {
  every i in 0..wire.pegs.size {
    other = wire.pegs[wire.pegs.size - 1 - i]
    wire.pegs[i].row == other.row and wire.pegs[i].column + other.column == 11
  }
}

// The wire keeps to its own half, and none of it lies between its loose end and the middle.
spec fn leaves_room(wire: Wire) -> Bool {
  tip = wire.tip()
  every peg in wire.pegs {
    if tip.column <= 5 {
      peg.column <= if peg.row == tip.row { tip.column } else { 5 }
    } else {
      peg.column >= if peg.row == tip.row { tip.column } else { 6 }
    }
  }
}

// The wire, a level run from its loose end, and its image. This is none if those would touch.
pub fn mirrored(wire: Wire) -> Wire? {
  require wire.finish == image_of(wire.start) and not wire.is_joined()
  claim if result is some(whole) { whole.is_joined() and is_symmetric(whole) }
  claim if result is some(whole) { carries_on(whole, wire) }

  // All that lies between the drawn wire and its image is level with the loose end.
  claim if result is some(whole) {
    every i in wire.pegs.size..=whole.pegs.size - wire.pegs.size {
      whole.pegs[i].row == wire.tip().row
    }
  }

  claim if leaves_room(wire) { result is not none }

  // A wire that has gone over the middle may have drawn its level run already.
  tip = wire.pegs.size - 1
  run_start = wire.pegs.find(image_of(wire.tip())) else tip
  var whole = try routing.led_to(wire.up_to(run_start), image_of(wire.pegs[run_start]))
  if run_start < tip and whole != wire { return none }

  spec level = whole
  for i in reverse 0..run_start {
    invariant carries_on(whole, level) and whole.pegs.size == level.pegs.size + run_start - i
    invariant every j in level.pegs.size..whole.pegs.size {
      whole.pegs[j] == image_of(wire.pegs[level.pegs.size + run_start - 1 - j])
    }

    if not whole.extend(image_of(wire.pegs[i])) { return none }
  }

  whole
}
