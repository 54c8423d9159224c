// "A longer wire runs cooler", carried from two lengths to two wires, and on to their embers.
part of heat

import ../loads { Owner, load_of }

pub proof fn longer_is_never_hotter(rated_cm: Int, shorter_cm: Int, longer_cm: Int) {
  require rated_cm >= 1 and 0 <= shorter_cm <= longer_cm
  claim heat_percent(rated_cm, longer_cm) <= heat_percent(rated_cm, shorter_cm)
}

// A player learns the rule from short wires, so on those each centimeter has to show.
pub proof fn every_centimeter_cools_a_short_wire(owner: Owner, shorter: Wire, longer: Wire) {
  require shorter.length_cm() < longer.length_cm() and shorter.length_cm() <= 150

  spec rated_cm = load_of(owner).rated_cm
  claim heat_of(longer, rated_cm) < heat_of(shorter, rated_cm)

  // The first extra centimeter cools it, and the rest can't warm it again.
  if shorter.length_cm() returns shorter_cm and longer.length_cm() returns longer_cm {
    one_centimeter_shows(rated_cm, shorter_cm)
    longer_is_never_hotter(rated_cm, shorter_cm + 1, longer_cm)
  }
}

proof fn one_centimeter_shows(rated_cm: Int, length_cm: Int) {
  require 132 <= rated_cm <= 400 and 0 <= length_cm <= 150
  claim heat_percent(rated_cm, length_cm + 1) < heat_percent(rated_cm, length_cm)
}

pub proof fn a_longer_wire_runs_cooler(shorter: Wire, longer: Wire, rated_cm: Int) {
  require rated_cm >= 1 and shorter.length_cm() <= longer.length_cm()
  claim heat_of(longer, rated_cm) <= heat_of(shorter, rated_cm)

  // Heat is a whole percentage, so on a long wire not every extra centimeter shows.
  claim if 10 * longer.length_cm() >= 11 * shorter.length_cm()
      and 5 <= heat_of(shorter, rated_cm) < 400 {
    heat_of(longer, rated_cm) < heat_of(shorter, rated_cm)
  }
}

// This compares any ember `i` of one wire with an ember `j` of the other that would be as strong at
// the same heat, as those of two straight spans, two diagonals or two like turns would.
pub proof fn a_longer_wire_has_weaker_embers(
  shorter: Wire,
  longer: Wire,
  rated_cm: Int,
  i: Int,
  j: Int,
) {
  require rated_cm >= 1 and shorter.length_cm() <= longer.length_cm()
  require 0 <= i < rated_embers(shorter).size and 0 <= j < rated_embers(longer).size
  require rated_embers(shorter)[i].strength == rated_embers(longer)[j].strength
  claim if embers_of(shorter, rated_cm) returns strong
      and embers_of(longer, rated_cm) returns weak {
    if heat_of(longer, rated_cm) < heat_of(shorter, rated_cm) {
      weak[j].strength < strong[i].strength
    } else {
      weak[j].strength == strong[i].strength
    }
  }

  // The longer wire has no more heat, and rounding can't hide a difference of one percent.
  a_longer_wire_runs_cooler(shorter, longer, rated_cm)
  if heat_of(shorter, rated_cm) returns hotter and heat_of(longer, rated_cm) returns cooler {
    less_heat_is_weaker(rated_embers(shorter)[i].strength, cooler, hotter)
  }
}

proof fn less_heat_is_weaker(strength: F64, cooler: Int, hotter: Int) {
  require 1.0 <= strength <= 10.0 and 0 <= cooler <= hotter <= 600
  claim at_heat(strength, cooler) <= at_heat(strength, hotter)
  claim if cooler < hotter { at_heat(strength, cooler) < at_heat(strength, hotter) }
}
