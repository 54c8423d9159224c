import ./helpers { Pulls, begun, bent_hint, wire_for }
import ./loads { Owner, load_of }

fn map_along(owner: Owner, route: Str) -> DryingMap {
  map_of(wire_for(owner, route), load_of(owner)) else panic("no circuit")
}

// The patches in each band, and then each sock's slowest patch.
fn summary(owner: Owner, route: Str) -> Text {
  map = map_along(owner, route)
  slowest = map.socks.filter_map(sock => sock.slowest).map(patch => match patch.dries_at {
    some(second) => "{patch.part.label} {second}"
    none => "wet"
  })

  (Band.all.map(band => "{map.count(band)}") + slowest).join(", ")
}

expect summary(:pip, "C1 E1 E7 J7 J2") == "38, 208, 36, 0, cuff 169"
expect summary(:pip, "C1 E1 E3 F4 E5 E7 J7 J2") == "34, 230, 18, 0, cuff 160"
expect summary(:pip, "C1 E1 E6 I6 J2") == "142, 136, 4, 0, heel 147"
expect summary(:marge, "A8 C6 E6 E1 H1 L5 L8") == "146, 188, 8, 150, heel 135, wet"

// The hiking sock's heel dries on the timer's very last second.
expect summary(:dev, load_of(:dev).hint) == "107, 382, 40, 0, heel 180, heel 176"
expect map_of(wire_for(:pip, each("C1", "C1 E1 E7 J7 J3")), load_of(:pip)) is none

test "a band ends on the deadline that the legend gives it, even if par is odd" {
  expect Band.all.map(band => band.deadline(155)) == [some(77), some(155), some(180), none]
  expect [77, 78, 155, 156, 180].map(second => band_of(second, 155))
    == [:early, :in_time, :in_time, :late, :late]
}

test "Pip's late patches are mostly down the right edge of the leg" {
  late = map_along(:pip, "C1 E1 E7 J7 J2").socks[0].patches.filter(patch => patch.band == :late)
  expect 2 * late.count(patch => 22.0 < patch.center.x < 24.0 and patch.center.y < 20.0) > late.size
}

// This watches the water itself, and not the seconds that the patches note.
test "each patch dries at just the second that was foretold" (owner: Owner, pulls: Pulls) {
  set_time_limit(120s)
  wire = bent_hint(owner, pulls)
  map = map_of(wire, load_of(owner)) else panic("no circuit")
  var this_try = begun(owner, wire)
  for second in 0..=180 {
    for i, sock in map.socks {
      expect this_try.cloths[i].patches.map(patch => patch.moisture == 0)
        == sock.patches.map(patch => patch.dries_at is some(foretold) and foretold <= second)
    }

    this_try.tick()
  }
}
