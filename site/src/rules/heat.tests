import ./helpers { peg_at, wire_along }

fn radiance_on(peg: Str, route: Str, rated_cm: Int = 55) -> Radiance {
  radiance_at(peg_at(peg).center(), embers_of(wire_along(route), rated_cm))
}

expect heat_percent(100, 100) == 100
expect heat_percent(100, 200) == 25
expect heat_percent(100, 80) == 156
expect heat_percent(100, each(0, 5, 50)) == 400

test "only turns of a right angle or more are hot spots" {
  expect hot_spots(wire_along("C4 D5 F5")).is_empty()
  expect hot_spots(wire_along("C4 C6 D5 E6"))
    == [(peg_at("C4"), :square), (peg_at("C6"), :hairpin), (peg_at("D5"), :square)]
}

test "a detour at the far end cools the near end" {
  expect radiance_on("C4", "H4 J2 L4").warmth < radiance_on("C4", "L4").warmth
}

test "of wires that are as long, the one with the closer turn is hotter there" {
  expect radiance_on("D4", "G4").warmth + 50 < radiance_on("D4", "D4 D7").warmth
  expect radiance_on("D4", "D4 G7").warmth + 100 < radiance_on("D4", "D4 A7").warmth
}

test "warmth reaches the next row of pegs, and glare doesn't" {
  expect radiance_on("F4", "L4").glare > 0
  expect radiance_on("F5", "L4").warmth > 0 and radiance_on("F5", "L4").glare == 0
  expect radiance_on("F3", "L4") == radiance_on("F5", "L4")
  expect radiance_on("F7", "L4") == Radiance { warmth: 0, glare: 0 }
}
