// The ways to shape a wire. Each lays one span at a time, so none can break the wire's rules.
import ./peg { Peg }
import ./wire { Wire }

// The longer wire is all of the shorter one, and perhaps some more.
pub spec fn carries_on(longer: Wire, shorter: Wire) -> Bool {
  longer.has_terminals_of(shorter)
    and longer.pegs.size >= shorter.pegs.size
    and every i in 0..shorter.pegs.size { longer.pegs[i] == shorter.pegs[i] }
}

// The peg is so many steps along the row from one peg, on the way to another.
spec fn is_along_row(peg: Peg, from: Peg, to: Peg, steps: Int) -> Bool {
  peg.row == from.row
    and peg.column
      == if to.column > from.column { from.column + steps } else { from.column - steps }
}

// The peg is in the same row as `from`, and past it, but not past `to`.
spec fn is_between(peg: Peg, from: Peg, to: Peg) -> Bool {
  peg.row == from.row
    and (from.column < peg.column <= to.column or to.column <= peg.column < from.column)
}

// Leads the tip straight to a peg. This is none if anything is in the way.
pub fn led_to(take wire: Wire, target: Peg) -> Wire? {
  claim if result is some(led) { carries_on(led, old wire) and led.tip() == target }
  claim if result is some(led) {
    led.pegs.size == old (wire.pegs.size + wire.tip().steps_to(target))
  }

  // Along a row, it goes a peg at a time, and only a peg that's taken or a terminal can stop it.
  spec from = old wire.tip()
  spec size = old wire.pegs.size
  claim if from.row == target.row and result is some(led) {
    every i in size..led.pegs.size { is_along_row(led.pegs[i], from, target, i - size + 1) }
  }

  claim if from.row == target.row and result is none {
    any peg in old wire.pegs { is_between(peg, from, target) }
      or old wire.is_joined()
      or (is_between(old wire.finish, from, target) and old wire.finish != target)
  }

  for at, peg in straight_run(wire.tip(), target) {
    invariant carries_on(wire, old wire) and wire.pegs.size == size + at
    invariant if from.row == target.row {
      every i in size..wire.pegs.size { is_along_row(wire.pegs[i], from, target, i - size + 1) }
    }

    if not wire.extend(peg) { return none }
  }

  wire
}

// The pegs after `from`, as far as `to`, that keep closest to the line between them.
fn straight_run(from: Peg, to: Peg) -> List<Peg> {
  claim result.size == from.steps_to(to) and (result.last() else from) == to
  claim if from.row == to.row {
    every i, peg in result { is_along_row(peg, from, to, i + 1) }
  }

  steps = from.steps_to(to)
  List.filled_by(steps, i => {
    across = share(to.column - from.column, i + 1, steps)
    down = share(to.row - from.row, i + 1, steps)
    from.moved(across, down) else panic("a line between two pegs stays on the board")
  })
}

// The part of a distance that's covered after some of its steps, to the nearest peg.
fn share(distance: Int, step: Int, steps: Int) -> Int {
  (2 * distance * step + steps).floor_div(2 * steps)
}

// Follows a hand to a peg. One that goes back the way that it came takes up the wire again.
pub fn drawn_to(wire: Wire, target: Peg) -> Wire? {
  claim if result is some(drawn) {
    if wire.pegs.has(target) {
      carries_on(wire, drawn) and drawn.tip() == target
    } else {
      carries_on(drawn, wire) and (drawn.tip() == target or drawn.is_joined())
    }
  }

  // It's never refused the next peg while there's room.
  claim if not wire.is_joined() and wire.tip().steps_to(target) == 1 and wire.has_room_for(target) {
    result is not none
  }

  position = wire.pegs.find(target) else {
    passes_terminal = straight_run(wire.tip(), target).has(wire.finish)
    return led_to(wire, if passes_terminal { wire.finish } else { target })
  }

  shorter = wire.up_to(position)
  is_retracing = position >= wire.pegs.size - 3 or led_to(shorter, wire.tip()) == some(wire)
  if is_retracing { shorter } else { none }
}

// Takes one step, as a key does. That lays one span, or takes up the last if it goes back along it.
pub fn stepped_to(wire: Wire, target: Peg) -> Wire? {
  require wire.tip().steps_to(target) == 1
  spec is_back = wire.pegs.size > 1 and wire.pegs[wire.pegs.size - 2] == target
  claim (result is not none) == (is_back or (not wire.is_joined() and wire.has_room_for(target)))
  claim if result is some(stepped) {
    stepped.has_terminals_of(wire)
      and stepped.pegs
        == if is_back { wire.pegs[..wire.pegs.size - 1] } else { wire.pegs + [target] }
  }

  previous = wire.pegs.size - 2
  if wire.pegs.get(previous) == target { return wire.up_to(previous) }
  var longer = wire
  if longer.extend(target) { longer } else { none }
}

// Until a span has been laid, a wire can begin at either terminal.
pub fn begun_at(wire: Wire, first: Peg) -> Wire {
  claim result.has_terminals_at(wire.start, wire.finish)
  claim if wire.pegs.size > 1 { result == wire }

  if wire.pegs.size == 1 and first == wire.finish { Wire(wire.finish, wire.start) } else { wire }
}

fn led_through(take wire: Wire, stops: [Peg]) -> Wire? {
  claim if result is some(whole) {
    carries_on(whole, old wire) and whole.tip() == (stops.last() else old wire.tip())
  }

  // Nothing is put between stops that are next to each other.
  claim if result is some(whole)
      and every i in 1..stops.size { stops[i - 1].steps_to(stops[i]) == 1 } {
    every i in 0..stops.size { whole.pegs.get(i + whole.pegs.size - stops.size) == stops[i] }
  }

  var led = wire
  for stop in stops { led = try led_to(led, stop) }
  led
}

pub spec fn has_same_ends(a: Wire, b: Wire) -> Bool {
  a.has_terminals_of(b) and a.tip() == b.tip() and a.is_joined() == b.is_joined()
}

// Pulls the wire from the peg at `position` over to `target`, and leaves both its ends in place.
// A longer pull drags more of the wire along, unless that would make it touch itself.
pub fn bent(wire: Wire, position: Int, target: Peg) -> Wire? {
  require 0 < position < wire.pegs.size - 1
  claim if result is some(pulled) { has_same_ends(pulled, wire) and pulled.pegs.has(target) }

  // A peg that's further along the wire than the pull is long stays where it was.
  spec reach = wire.pegs[position].steps_to(target)
  claim if result is some(pulled) {
    every i in 0..position - reach { pulled.pegs.get(i) == wire.pegs[i] }
  }

  claim if result is some(pulled) {
    every i in position + reach + 1..wire.pegs.size {
      pulled.pegs.get(i + pulled.pegs.size - wire.pegs.size) == wire.pegs[i]
    }
  }

  distance = wire.pegs[position].steps_to(target)
  if distance == 0 { return wire }
  for slack in reverse 1..=distance {
    if bent_with_slack(wire, position, target, slack) is some(found) { return found }
  }

  bent_with_slack(wire, position, target, distance + 1)
}

fn bent_with_slack(wire: Wire, position: Int, target: Peg, slack: Int) -> Wire? {
  head = try led_to(wire.up_to(max(position - slack, 0)), target)
  led_through(head, wire.pegs[min(position + slack, wire.pegs.size - 1)..])
}

// A route is written as the names of its pegs, as in "A4 B4 C5".
pub fn route_of(wire: Wire) -> Text { wire.pegs.map(peg => peg.name()).join(" ") }

// Lays a wire along a written route, which may leave out the pegs of a straight run.
pub fn led_along(wire: Wire, route: Str) -> Wire? {
  claim if result is some(led) { led.has_terminals_at(wire.start, wire.finish) }

  var stops = List<Peg>()
  for name in route.split(' ') { stops.push(try Peg.from_name(name)) }
  led_through(begun_at(wire, try stops.first()), stops)
}
