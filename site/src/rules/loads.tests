import ./cloth { Cloth }
import ./routing
import ./toasting
import ./verdict { stars_for }

table route_within_par(owner: Owner) -> Str {
  :pip     => "F2 E3 E5 F6 E6 F7 G7 H6 L6"
  :marge   => "B7 C7 D6 E6 D5 D4 E3 E2 F3 G3 H2 H3 I4 I5 H6 I6 K8 L8"
  :biscuit => "D8 D7 B7 C6 C3 D3 D2 G2 H3 I2 I3 K5 K6 J7 J6 H8 G8"
  :dev     => "C1 C2 D2 C3 D4 B6 C6 D7 D6 E7 F7 F6 G5 G3 J3 I4 J5 J7 K8 L8"
  :noor    => "A7 B7 B3 C3 D2 D3 E3 F4 G3 H3 H1 J3 K3 H6 H7 G6 F6 E7 D6 D8"
  :sunny   => "C3 C2 D3 E3 F4 H4 I3 I2 J3 J6 I6 H7 G6 E6 D5 C6 C5 B6 B7 A8"
  :otto    => "F3 E2 F2 F1 G2 I2 J1 K2 J2 J3 K4 J4 J5 H7 H8 G7 F7 E8 C8 B7 C7 B6 B5 A4 C4 D5 G5"
  :boss    => "B5 C5 C6 D7 C7 D8 F6 D4 D3 C2 D1 D2 J2 I3 J3 J5 I6 G6 H7 I7 J8 L8"
}

fn stars_along(owner: Owner, route: Str) -> Int? {
  load = load_of(owner)
  wire = try routing.led_along(load.bare_wire(), route)
  var go = try toasting.start(wire, load.rated_cm, load.socks)
  go.finish()
  stars_for(go, load.par_seconds)
}

test "every hint earns two stars, and every par can be met" {
  owner = each(Owner.all)
  expect stars_along(owner, load_of(owner).hint) == some(2)
  expect stars_along(owner, route_within_par(owner)) == some(3)
}

test "no load can be dried by going straight from one terminal to the other" {
  owner = each(Owner.all)
  load = load_of(owner)
  expect stars_along(owner, "{load.start.name()} {load.finish.name()}") == some(0)
}

test "every sock has a heel and a toe, and no two socks overlap" {
  socks = load_of(each(Owner.all)).socks
  for sock in socks {
    patches = Cloth(sock, []).patches
    expect patches.any(patch => patch.part == :heel) and patches.any(patch => patch.part == :toe)
    for patch in patches {
      expect socks.count(other => other.part_at(patch.center) is not none) == 1
    }
  }
}
