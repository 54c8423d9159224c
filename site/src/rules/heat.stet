// How hot a wire runs, and how much of its heat falls on each place.
import ./peg { Peg }
import ./point { Point }
import ./wire { Wire, span_cm }

part proofs/heat

pub const hottest_percent = 600

// How far warmth and glare reach from the wire, in patches.
const warmth_reach = 10.0
const glare_reach = 2.0

const warmth_per_cm = 15.0
const glare_per_cm = 40.0
const samples_per_span = 4

// Warmth spreads widely, and dries the cloth. Glare falls only right by the wire, and is what marks
// cloth that has overheated, so that a scorch is a print of the route.
pub data Radiance { warmth: Int, glare: Int }

// A bit of the wire that gives off as much heat as `strength` centimeters do at the rated length.
pub data Ember { at: Point, strength: F64 }

// How hot a wire runs, as a percentage of how hot it would run at the rated length. As with a real
// element on a fixed voltage, twice the length gives a quarter of the heat per centimeter.
// That would have no limit for a short wire, so below half the rated length, where it has reached
// 400%, the heat climbs in a straight line.
pub fn heat_percent(rated_cm: Int, length_cm: Int) -> Int {
  require rated_cm >= 1 and length_cm >= 0
  claim 0 <= result <= 600 and (result >= 400) == (2 * length_cm <= rated_cm)
  claim if result < 400 {
    squared = length_cm * length_cm
    result * squared <= 100 * rated_cm * rated_cm < (result + 1) * squared
  }

  if 2 * length_cm <= rated_cm { return hottest_percent - 400 * length_cm / rated_cm }
  100 * rated_cm * rated_cm / (length_cm * length_cm)
}

// Both the thermometer and the embers go by this.
pub fn heat_of(wire: Wire, rated_cm: Int) -> Int { heat_percent(rated_cm, wire.length_cm()) }

pub fn celsius(percent: Int) -> Int { 20 + 2 * percent }

// A close turn gives off as much heat as this many more centimeters of wire would.
pub table Turn | extra_cm: Int {
  gentle       | 0
  square       | 2
  hairpin      | 5
}

claim 0 < Turn.square.extra_cm < Turn.hairpin.extra_cm

spec fn squared_distance(a: Peg, b: Peg) -> Int {
  (a.column - b.column) * (a.column - b.column) + (a.row - b.row) * (a.row - b.row)
}

fn turn_at(before: Peg, corner: Peg, after: Peg) -> Turn {
  // By Pythagoras, the way across a corner tells whether it's wider or closer than a right angle.
  spec around = squared_distance(before, corner) + squared_distance(corner, after)
  claim (result == :square) == (squared_distance(before, after) == around)
  claim (result == :hairpin) == (squared_distance(before, after) < around)

  alignment = (corner.column - before.column) * (after.column - corner.column)
    + (corner.row - before.row) * (after.row - corner.row)
  if alignment > 0 { :gentle } else if alignment == 0 { :square } else { :hairpin }
}

pub fn hot_spots(wire: Wire) -> List<(Peg, Turn)> {
  spec turns = range_list(2, wire.pegs.size)
    .map(i => (wire.pegs[i - 1], turn_at(wire.pegs[i - 2], wire.pegs[i - 1], wire.pegs[i])))
  claim result == turns.filter(((_, turn)) => turn != :gentle)

  var spots = List<(Peg, Turn)>()
  for i in 2..wire.pegs.size {
    turn = turn_at(wire.pegs[i - 2], wire.pegs[i - 1], wire.pegs[i])
    if turn != :gentle { spots.push((wire.pegs[i - 1], turn)) }
  }

  spots
}

// The embers that a wire would have at a heat of 100%.
fn rated_embers(wire: Wire) -> List<Ember> {
  spec turns = hot_spots(wire)
  spec on_spans = 4 * (wire.pegs.size - 1)
  claim result.size == on_spans + turns.size
  claim every i in 0..on_spans {
    result[i].strength == F64(span_cm(wire.pegs[i / 4], wire.pegs[i / 4 + 1])) / 4.0
  }

  claim every i in 0..turns.size { result[on_spans + i].strength == F64(turns[i].1.extra_cm) }
  claim every ember in result { 1.0 <= ember.strength <= 10.0 }

  var embers = List<Ember>()
  for i in 1..wire.pegs.size {
    (from, to) = (wire.pegs[i - 1], wire.pegs[i])
    strength = F64(span_cm(from, to)) / F64(samples_per_span)
    for sample in 0..samples_per_span {
      along = (F64(sample) + 0.5) / F64(samples_per_span)
      embers.push(Ember { at: from.center().mix(to.center(), along), strength })
    }
  }

  for (peg, turn) in hot_spots(wire) {
    embers.push(Ember { at: peg.center(), strength: F64(turn.extra_cm) })
  }

  embers
}

fn at_heat(strength: F64, percent: Int) -> F64 { strength * (F64(percent) / 100.0) }

pub fn embers_of(wire: Wire, rated_cm: Int) -> List<Ember> {
  claim result.size == rated_embers(wire).size
  claim every i, rated in rated_embers(wire) {
    identical(result[i].at, rated.at)
      and identical(result[i].strength, at_heat(rated.strength, heat_of(wire, rated_cm)))
  }

  percent = heat_of(wire, rated_cm)
  rated_embers(wire).map(ember => Ember { ..ember, strength: at_heat(ember.strength, percent) })
}

pub fn radiance_at(place: Point, embers: [Ember]) -> Radiance {
  var warmth = 0.0, glare = 0.0
  for ember in embers {
    distance_squared = (ember.at - place).length_squared()
    warmth += ember.strength * falloff(distance_squared, warmth_reach)
    glare += ember.strength * falloff(distance_squared, glare_reach)
  }

  Radiance {
    warmth: (warmth * warmth_per_cm).to_int_clamped(),
    glare: (glare * glare_per_cm).to_int_clamped(),
  }
}

// This falls smoothly from 1 at the wire to 0 at the end of its reach.
fn falloff(distance_squared: F64, reach: F64) -> F64 {
  nearness = max(1.0 - distance_squared / (reach * reach), 0.0)
  nearness * nearness
}
