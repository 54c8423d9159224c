import ./heat
import ./helpers { plain_sock, wire_along }

test "heat spreads to cloth that the wire doesn't reach, and none is made on the way" {
  var cloth = Cloth(plain_sock(), heat.embers_of(wire_along("L4"), 55))
  for second in 1..=60 { cloth.warm(second) }
  far = cloth.patches.find_where(patch => patch.center == point(30.5, 24.5)) else panic("no foot")
  expect cloth.radiances[far].warmth == 0 and cloth.patches[far].heat > 0
  expect cloth.conduction().sum() == 0
}

test "just the patches that are side by side are stitched together" {
  cloth = Cloth(plain_sock(), [])
  stitches = Set.of(cloth.stitches)
  for later, patch in cloth.patches {
    for earlier, other in cloth.patches[..later] {
      expect stitches.has((earlier, later)) == ((patch.center - other.center).length() == 1.0)
    }
  }
}
