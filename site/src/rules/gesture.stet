// What a press and a drag do to the wire. Dragging its end draws, dragging its middle bends it, and
// clicking its middle snips it.
import ./peg { Peg, nearest_peg, pitch }
import ./point { Point, distance, distance_to_line }
import ./routing { has_same_ends }
import ./wire { Wire }

// A drag catches a peg only from this close, which leaves room to slip by on a diagonal.
const catch_distance = 0.45 * F64(pitch)

// A press this close to a span is on the wire. That leaves a free peg all of its `catch_distance`,
// even beside a diagonal.
const touch_distance = 0.25 * F64(pitch)

// A joined wire has nothing left to draw, so a press this far from one of its pegs picks it up too.
const grab_distance = 0.75 * F64(pitch)

// A press on the wire counts as a click until the pointer has gone this far.
const click_distance = 0.2 * F64(pitch)

type Grip = end | pinched(position: Int) | pulled(position: Int)

// `is_blocked` says that the wire couldn't follow the pointer without touching itself.
pub type Gesture {
  pub readonly wire: Wire,
  pub readonly is_blocked: Bool = false,
  before: Wire,
  origin: Point,
  grip: Grip = :end,
}
  claim can_leave(@grip, @before, @wire)

// No grip moves a terminal. Holding the wire changes nothing, and pulling it about never moves its
// tip or breaks the circuit.
spec fn can_leave(grip: Grip, before: Wire, after: Wire) -> Bool {
  match grip {
    :end => after.has_terminals_at(before.start, before.finish)
    :pinched(position) => 0 <= position < before.pegs.size and after == before
    :pulled(position) => 0 < position < before.pegs.size - 1 and has_same_ends(after, before)
  }
}

// A span goes by the position of the peg that it ends at.
fn distance_to_span(wire: Wire, span: Int, place: Point) -> F64 {
  distance_to_line(place, wire.pegs[span - 1].center(), wire.pegs[span].center())
}

// This is twice as far to each side as the wire is painted.
spec fn is_on_span(wire: Wire, span: Int, place: Point) -> Bool {
  1 <= span < wire.pegs.size and distance_to_span(wire, span, place) <= 1.0
}

fn span_under(wire: Wire, place: Point) -> Int? {
  claim if result is some(span) { is_on_span(wire, span, place) }
  claim if result is none {
    every span in 1..wire.pegs.size { not is_on_span(wire, span, place) }
  }

  List
    .filled_by(wire.pegs.size - 1, i => i + 1)
    .filter(span => distance_to_span(wire, span, place) <= touch_distance)
    .min_by(span => distance_to_span(wire, span, place))
}

// The peg that a press here would act on.
pub fn peg_under(wire: Wire, place: Point) -> Peg? {
  if span_under(wire, place) is some(span) {
    return wire.pegs[span - 1..=span].min_by(peg => distance(peg.center(), place))
  }

  if not wire.is_joined() { return nearest_peg(place) }
  closest = try wire.pegs.min_by(peg => distance(peg.center(), place))
  if distance(closest.center(), place) <= grab_distance { closest } else { none }
}

pub fn press(wire: Wire, place: Point) -> Gesture? {
  claim (result is none) == (peg_under(wire, place) is none)
  claim if result is some(begun) { begun.before == wire and identical(begun.origin, place) }

  // A press on the wire pinches it just there. No other press does.
  claim every position in 0..wire.pegs.size {
    (result?.grip == some(:pinched(position))) == (peg_under(wire, place) == wire.pegs[position])
  }

  peg = try peg_under(wire, place)
  var gesture = Gesture { before: wire, wire: routing.begun_at(wire, peg), origin: place }
  match wire.pegs.find(peg) {
    none => gesture.draw_to(peg)
    some(position) => gesture.grip = :pinched(position)
  }

  gesture
}

pub fn Gesture.drag(edit self, place: Point) {
  claim @before == old @before

  // A click's wobble changes nothing.
  claim if old @grip is :pinched(_) and distance(place, old @origin) <= click_distance {
    identical(self, old self)
  }

  // Only a pinch can turn into another grip, so a bend can't end as a snip or as a new wire.
  claim @grip == old @grip
    or (old @grip is :pinched(position)
      and @grip == if 0 < position < @before.pegs.size - 1 { :pulled(position) } else { :end })

  // Each pull starts afresh from the wire as it was pressed, so bends don't pile up.
  claim if @grip is :pulled(position) and @wire != old @wire {
    nearest_peg(place) is some(peg) and routing.bent(@before, position, peg) == some(@wire)
  }

  if @grip is :pinched(position) and distance(place, @origin) > click_distance {
    // A drag from the first terminal starts a new wire.
    if position == 0 { @wire = @wire.up_to(0) }
    @grip = if 0 < position < @before.pegs.size - 1 { :pulled(position) } else { :end }
  }

  target = nearest_peg(place) else return
  if distance(target.center(), place) > catch_distance { return }
  match @grip {
    :end => @draw_to(target)
    :pulled(position) => @become(routing.bent(@before, position, target))
    :pinched(_) => return
  }
}

// The peg that a click would snip at, until the press has become a drag.
pub fn Gesture.pinched_peg(self) -> Peg? {
  if @grip is :pinched(position) { @wire.pegs[position] } else { none }
}

// The wire that's left when the pointer lets go.
pub fn Gesture.released(self) -> Wire {
  claim result.has_terminals_of(@wire)
  claim if @grip is :pinched(position) {
    result.pegs == @before.pegs[..position + 1]
      and result.is_joined() == (@before.is_joined() and position == @before.pegs.size - 1)
  } else {
    result == @wire
  }

  if @grip is :pinched(position) { @wire.up_to(position) } else { @wire }
}

pub proof fn a_click_snips_just_there(wire: Wire, place: Point, position: Int) {
  require 0 <= position < wire.pegs.size and peg_under(wire, place) == wire.pegs[position]
  claim press(wire, place) is some(click) and click.released().pegs == wire.pegs[..position + 1]
}

pub proof fn a_click_on_the_wire_lays_none(wire: Wire, span: Int, place: Point) {
  require is_on_span(wire, span, place)
  claim press(wire, place) is some(click)
    and click.grip is :pinched(_)
    and routing.carries_on(wire, click.released())
}

fn Gesture.draw_to(edit self, target: Peg) {
  proved require @grip == :end

  drawn = routing.drawn_to(@wire, target)

  // A hand often overshoots the second terminal, and that's no mistake.
  if drawn is none and @wire.is_joined() { return }
  @become(drawn)
}

fn Gesture.become(edit self, proposed: Wire?) {
  proved require if proposed is some(wire) { can_leave(@grip, @before, wire) }

  @is_blocked = proposed is none
  if proposed is some(wire) { @wire = wire }
}
