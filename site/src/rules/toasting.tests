import ./helpers { plain_sock, wire_along }

fn toasted(rated_cm: Int) -> Toasting {
  var toasting = start(wire_along("H4 H7 I7 L4"), rated_cm, [plain_sock()]) else panic("no circuit")
  toasting.finish()
  toasting
}

expect start(wire_along("K4"), 55, [plain_sock()]) is none

test "a cool wire runs out the timer, with a dry toe and a wet heel" {
  toasting = toasted(70)
  patches = toasting.cloths[0].patches
  expect toasting.seconds == 180
  expect patches.any(patch => patch.part == :toe and patch.moisture == 0)
  expect patches.all(patch => patch.part != :heel or patch.moisture > 0)
}

test "a hot wire pops the sock up early, with the route printed on it" {
  toasting = toasted(165)
  expect toasting.seconds < 180 and toasting.cloths[0].moisture() == 0
  for patch in toasting.cloths[0].patches {
    // Along the leg, the wire is 14 patches from the top.
    if patch.center.x < 28.0 { expect (patch.scorch > 0) == (13.0 < patch.center.y < 15.0) }
  }
}
