// The heating wire. Only this file can change one, so no wire ever has a gap or touches itself.
import ./peg { Peg }

const straight_cm = 5
const diagonal_cm = 7

// `start` and `finish` are the terminals, and `pegs` is the route so far.
pub type Wire { pub readonly start: Peg, pub readonly finish: Peg, pub readonly pegs: List<Peg> }
  claim @pegs.size >= 1 and @pegs[0] == @start
  // It's in one piece, and doesn't run on past the second terminal.
  claim every i in 1..@pegs.size { are_neighbors(@pegs[i - 1], @pegs[i]) }
  claim every i in 1..@pegs.size { @pegs[i - 1] != @finish }
  // It doesn't touch itself at a peg, or between pegs.
  claim every later in 0..@pegs.size {
    every earlier in 0..later { @pegs[earlier] != @pegs[later] }
  }
  claim every later in 1..@pegs.size {
    every earlier in 1..later {
      not spans_cross(@pegs[earlier - 1], @pegs[earlier], @pegs[later - 1], @pegs[later])
    }
  }

spec fn are_neighbors(a: Peg, b: Peg) -> Bool {
  a != b and -1 <= a.column - b.column <= 1 and -1 <= a.row - b.row <= 1
}

// Between pegs, the span from a to b can only meet the one from c to d at the middle of both.
fn spans_cross(a: Peg, b: Peg, c: Peg, d: Peg) -> Bool {
  a.column + b.column == c.column + d.column and a.row + b.row == c.row + d.row
}

pub fn Wire.new(start: Peg, finish: Peg) -> Wire { Wire { start, finish, pegs: [start] } }

pub fn Wire.tip(self) -> Peg { @pegs[@pegs.size - 1] }

pub spec fn Wire.has_terminals_of(self, other: Wire) -> Bool {
  @start == other.start and @finish == other.finish
}

// A wire may have been begun at either of its terminals.
pub spec fn Wire.has_terminals_at(self, a: Peg, b: Peg) -> Bool {
  (@start == a and @finish == b) or (@start == b and @finish == a)
}

pub fn Wire.is_joined(self) -> Bool {
  claim result == (@pegs.has(@start) and @pegs.has(@finish))

  @tip() == @finish
}

// Whether a player would see the same wire in both, whichever terminal each was begun at.
pub fn Wire.has_same_spans(self, other: Wire) -> Bool {
  (@pegs.size == 1 and other.pegs.size == 1)
    or @pegs == other.pegs
    or @pegs == other.pegs.reversed()
}

fn Wire.would_touch(self, peg: Peg) -> Bool {
  for i in 1..@pegs.size {
    if spans_cross(@pegs[i - 1], @pegs[i], @tip(), peg) { return true }
  }

  @pegs.has(peg)
}

// Nothing is in the way of a span unless its peg is taken, or the wire already runs along the other
// diagonal of its square. This doesn't rely on `would_touch`, so that can't refuse too much.
pub spec fn Wire.has_room_for(self, peg: Peg) -> Bool {
  (corner, opposite) = (Peg(@tip().column, peg.row), Peg(peg.column, @tip().row))
  not @pegs.has(peg) and every i in 1..@pegs.size {
    (@pegs[i - 1], @pegs[i]) != (corner, opposite)
      and (@pegs[i - 1], @pegs[i]) != (opposite, corner)
  }
}

// Adds one span, or returns false if the wire can't go there.
pub fn Wire.extend(edit self, peg: Peg) -> Bool {
  claim result == old (not @is_joined() and are_neighbors(@tip(), peg) and @has_room_for(peg))
  claim @pegs == if result { old @pegs + [peg] } else { old @pegs }
  claim @has_terminals_of(old self)

  if @is_joined() or @tip().steps_to(peg) != 1 or @would_touch(peg) { return false }
  @pegs.push(peg)
  true
}

// The part of the wire up to and including the peg at this position.
pub fn Wire.up_to(self, position: Int) -> Wire {
  require 0 <= position < @pegs.size
  claim result.has_terminals_of(self) and result.pegs == @pegs[..position + 1]

  // A snip anywhere short of the tip breaks the circuit.
  claim result.is_joined() == (@is_joined() and position == @pegs.size - 1)

  Wire { start: @start, finish: @finish, pegs: @pegs[..position + 1] }
}

pub fn span_cm(from: Peg, to: Peg) -> Int {
  claim result == if from.column != to.column and from.row != to.row { 7 } else { 5 }

  if from.column == to.column or from.row == to.row { straight_cm } else { diagonal_cm }
}

pub fn Wire.length_cm(self) -> Int {
  claim result == range_list(1, @pegs.size).sum(i => span_cm(@pegs[i - 1], @pegs[i]))
  claim result >= 0

  var length = 0
  for i in 1..@pegs.size { length += span_cm(@pegs[i - 1], @pegs[i]) }
  length
}

// A point on the span that ends at this position, in thousandths of the gap between pegs.
spec fn point_on(wire: Wire, span: Int, thousandths: Int) -> (Int, Int) {
  require 1 <= span < wire.pegs.size

  (from, to) = (wire.pegs[span - 1], wire.pegs[span])
  (
    from.column * 1000 + (to.column - from.column) * thousandths,
    from.row * 1000 + (to.row - from.row) * thousandths,
  )
}

// This says "never touches itself" by geometry, without relying on `spans_cross`. The only point
// that two spans share is the peg where one ends and the next begins.
pub proof fn never_touches_itself(wire: Wire, earlier: Int, later: Int, s: Int, t: Int) {
  require 1 <= earlier < later < wire.pegs.size and 0 <= s <= 1000 and 0 <= t <= 1000
  require point_on(wire, earlier, s) == point_on(wire, later, t)
  claim later == earlier + 1 and s == 1000 and t == 0
}
