// How hot a wire runs, and how much of its heat falls on each place.
import ./peg { Peg }
import ./point { Point }
import ./wire { Wire, span_cm }

pub const hottest_percent = 400

// How far warmth and glare reach from the wire, in patches.
const warmth_reach = 10.0
const glare_reach = 2.0

const warmth_per_cm = 15.0
const glare_per_cm = 40.0
const samples_per_span = 4

// Warmth spreads widely, and dries the cloth. Glare falls only right by the wire, and is what marks
// cloth that has overheated, so that a scorch is a print of the route.
pub data Radiance { warmth: Int, glare: Int }

// A bit of the wire that gives off as much heat as `strength` centimeters do at the rated length.
pub data Ember { at: Point, strength: F64 }

// How hot a wire runs, as a percentage of how hot it would run at the rated length. As with a real
// element on a fixed voltage, twice the length gives a quarter of the heat per centimeter.
pub fn heat_percent(rated_cm: Int, length_cm: Int) -> Int {
  require rated_cm >= 1 and length_cm >= 0

  if length_cm == 0 { return hottest_percent }
  min(100 * rated_cm * rated_cm / (length_cm * length_cm), hottest_percent)
}

pub proof fn longer_is_never_hotter(rated_cm: Int, shorter_cm: Int, longer_cm: Int) {
  require rated_cm >= 1 and 0 <= shorter_cm <= longer_cm
  claim heat_percent(rated_cm, longer_cm) <= heat_percent(rated_cm, shorter_cm)
}

pub fn celsius(percent: Int) -> Int { 20 + 2 * percent }

// A close turn gives off as much heat as this many more centimeters of wire would.
pub table Turn | extra_cm: Int {
  gentle       | 0
  square       | 2
  hairpin      | 5
}

fn turn_at(before: Peg, corner: Peg, after: Peg) -> Turn {
  alignment = (corner.column - before.column) * (after.column - corner.column)
    + (corner.row - before.row) * (after.row - corner.row)
  if alignment > 0 { :gentle } else if alignment == 0 { :square } else { :hairpin }
}

pub fn hot_spots(wire: Wire) -> List<(Peg, Turn)> {
  var spots = List<(Peg, Turn)>()
  for i in 2..wire.pegs.size {
    turn = turn_at(wire.pegs[i - 2], wire.pegs[i - 1], wire.pegs[i])
    if turn != :gentle { spots.push((wire.pegs[i - 1], turn)) }
  }

  spots
}

pub fn embers_of(wire: Wire, rated_cm: Int) -> List<Ember> {
  power = F64(heat_percent(rated_cm, wire.length_cm())) / 100.0
  var embers = List<Ember>()
  for i in 1..wire.pegs.size {
    (from, to) = (wire.pegs[i - 1], wire.pegs[i])
    strength = power * F64(span_cm(from, to)) / F64(samples_per_span)
    for sample in 0..samples_per_span {
      along = (F64(sample) + 0.5) / F64(samples_per_span)
      embers.push(Ember { at: from.center().mix(to.center(), along), strength })
    }
  }

  for (peg, turn) in hot_spots(wire) {
    embers.push(Ember { at: peg.center(), strength: power * F64(turn.extra_cm) })
  }

  embers
}

pub fn radiance_at(place: Point, embers: [Ember]) -> Radiance {
  var warmth = 0.0, glare = 0.0
  for ember in embers {
    distance_squared = (ember.at - place).length_squared()
    warmth += ember.strength * falloff(distance_squared, warmth_reach)
    glare += ember.strength * falloff(distance_squared, glare_reach)
  }

  Radiance {
    warmth: (warmth * warmth_per_cm).to_int_clamped(),
    glare: (glare * glare_per_cm).to_int_clamped(),
  }
}

// This falls smoothly from 1 at the wire to 0 at the end of its reach.
fn falloff(distance_squared: F64, reach: F64) -> F64 {
  nearness = max(1.0 - distance_squared / (reach * reach), 0.0)
  nearness * nearness
}
