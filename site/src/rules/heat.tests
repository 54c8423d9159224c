import ./helpers { peg_at, wire_along }
import ./point { point }
import ./routing

fn radiance_on(peg: Str, route: Str, rated_cm: Int = 55) -> Radiance {
  radiance_at(peg_at(peg).center(), embers_of(wire_along(route), rated_cm))
}

expect heat_percent(100, 100) == 100
expect heat_percent(100, 200) == 25
expect heat_percent(100, 80) == 156
expect [0, 5, 49, 50, 51].map(cm => heat_percent(100, cm)) == [600, 580, 404, 400, 384]

test "only turns of a right angle or more are hot spots" {
  expect hot_spots(wire_along("C4 D5 F5")).is_empty()
  expect hot_spots(wire_along("C4 C6 D5 E6"))
    == [(peg_at("C4"), :square), (peg_at("C6"), :hairpin), (peg_at("D5"), :square)]
}

test "a detour at the far end cools the near end" {
  expect radiance_on("C4", "H4 J2 L4").warmth < radiance_on("C4", "L4").warmth
}

test "a wire twice its rated length has embers a quarter as strong, along it and at its turn" {
  // These 12 cm run from (2, 14) to (6, 14), and double back to (2, 18).
  embers = embers_of(wire_along("B4 A5"), 6)
  expect embers.map(ember => (ember.at.x, ember.at.y, 4.0 * ember.strength)) == [
    (2.5, 14.0, 1.25), (3.5, 14.0, 1.25), (4.5, 14.0, 1.25), (5.5, 14.0, 1.25),
    (5.5, 14.5, 1.75), (4.5, 15.5, 1.75), (3.5, 16.5, 1.75), (2.5, 17.5, 1.75),
    (6.0, 14.0, 5.0),
  ]
}

// The warmth and the glare at this distance from two embers, whose strengths add up to 100.
fn radiance_from_afar(patches: F64) -> (Int, Int) {
  embers = [Ember { at: point(3, 7), strength: 36 }, Ember { at: point(3, 7), strength: 64 }]
  radiance = radiance_at(point(3, 7.0 + patches), embers)
  (radiance.warmth, radiance.glare)
}

test radiance_from_afar {
  0.0  => (1500, 4000)
  1.0  => (1470, 2250)
  2.0  => (1382, 0)
  9.0  => (54, 0)
  10.0 => (0, 0)
  30.0 => (0, 0)
}

test "however the far end wanders on, the near end gets no warmer" (stops: List<Peg>) {
  var wire = wire_along("F4")
  place = peg_at("B4").center()
  for stop in stops {
    longer = routing.led_to(wire, Peg(max(stop.column, 5), stop.row)) else continue
    before = radiance_at(place, embers_of(wire, 55))
    after = radiance_at(place, embers_of(longer, 55))
    expect after.warmth <= before.warmth and after.glare <= before.glare
    wire = longer
  }
}

test "of wires that are as long, the one with the closer turn is hotter there" {
  expect radiance_on("D4", "G4").warmth + 50 < radiance_on("D4", "D4 D7").warmth
  expect radiance_on("D4", "D4 G7").warmth + 100 < radiance_on("D4", "D4 A7").warmth
}

test "warmth reaches the next row of pegs, and glare doesn't" {
  expect radiance_on("F4", "L4").glare > 0
  expect radiance_on("F5", "L4").warmth > 0 and radiance_on("F5", "L4").glare == 0
  expect radiance_on("F3", "L4") == radiance_on("F5", "L4")
  expect radiance_on("F7", "L4") == Radiance { warmth: 0, glare: 0 }
}
